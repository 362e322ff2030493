// The pieces that show a puzzle on several screens.
import locale
import ../../src/puzzle { Stage }
import ../../src/puzzles { ShownPuzzle }

pub view StageBadge(stage: Stage) {
  match stage {
    :draft => <span class="badge warning">"Draft"</span>
    :open => <span class="badge success">"Open"</span>
    :closed => <span class="badge">"Closed"</span>
  }
}

pub fn byline(shown: ShownPuzzle) -> Text {
  if shown.stage == :draft { return "Only you can see this" }
  setter = if shown.is_mine { "you" } else { shown.setter }
  "Set by {setter} on {locale.moment_date(shown.set_at)}"
}

pub fn waiting_for(setter: Str, has_helpers: Bool) -> Text {
  if has_helpers { "Waiting for an answer" } else { "Waiting for {setter}" }
}

// The top of a puzzle's screen. Its children are the buttons.
pub view PuzzleHeader(shown: ShownPuzzle, children: view()) {
  <header>
    <hgroup>
      <h1>{shown.wording.title}</h1>
      <p class="row"><StageBadge stage={shown.stage}/><span>{byline(shown)}</span></p>
    </hgroup>
    <div class="row">children()</div>
  </header>
}
