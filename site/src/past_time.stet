import clock
import locale
import widgets/relative_time { RelativeTime }

// How long ago something happened. RelativeTime says "now" for the first minute, which reads badly
// after "You asked", so this only hands over to it once that's up.
pub view PastTime(at: Moment) {
  var now = Clock.now()

  task see_out_first_minute {
    restart on at

    _ = await clock.sleep_until(at + 1m)
    @now = Clock.now()
  }

  if @now < at + 1m {
    <time datetime="{at}" title={locale.date_time(at)}>"just now"</time>
  } else {
    <RelativeTime at={at} is_past/>
  }
}
