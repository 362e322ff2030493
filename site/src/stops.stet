// Stops an answer once, if what it rests on was changed from elsewhere while the request was on
// screen. The answer goes as if from an earlier screen, so the server refuses it and says why.
//
// calls.deciding_on won't do here, since it takes whatever arrives while a tick is being saved for
// that tick's own doing.
import calls { CallError, Seen }
import ../../src/answering { ReplyText, SolverFile }
import ../../src/request { ShownRequest }
import ../../src/worded_hint { WordedHint }

// No file has this version, not even one whose changes have been undone.
const outdated_version = ""

pub helper answering_with_stops(puzzle_id: Str, solver_id: Str, file: SolverFile) {
  // This outlasts the request, so that one which takes its place counts as a change.
  var latest_request = file.waiting
  var latest_version = file.version

  // These two are cleared by a stop.
  var earlier_request: ShownRequest? = none
  var have_hints_changed = false

  pub live is_saving_tick = tick.running

  task follow_file {
    restart on file.waiting, file.version, @is_saving_tick

    notice_changes()
  }

  fn notice_changes() {
    // While a tick is being saved, the file may or may not have it yet.
    if not @is_saving_tick { notice_version(file.version) }
    if file.waiting is some(asked) and asked != @latest_request {
      (@earlier_request, @latest_request) = (@latest_request, asked)
    }
  }

  fn notice_version(version: Str) {
    if version != @latest_version and @latest_request is not none { @have_hints_changed = true }
    @latest_version = version
  }

  pub action tick(insight_id: Int, is_ticked: Bool) {
    overlap if running

    versions = await Server.answering.set_tick(insight_id, puzzle_id, solver_id, is_ticked)
    notice_version(versions.before)
    @latest_version = versions.after
  }

  pub fn release(asked: ShownRequest, hint: WordedHint) {
    is_stop_due = @have_hints_changed or @earlier_request is not none
    version = if is_stop_due { outdated_version } else { file.version }

    // allow(unchecked-edit): The version covers the hints.
    await Server.answering.release(solver_id, as_read(asked), Seen.of(hint), version) catch e {
      fail await after_refusal(e)
    }
  }

  pub fn reply(asked: ShownRequest, text: ReplyText) {
    await Server.answering.reply(solver_id, as_read(asked), text) catch e {
      fail await after_refusal(e)
    }
  }

  fn as_read(asked: ShownRequest) -> Seen<ShownRequest> {
    // allow(unchecked-edit): This helper does the job of deciding_on.
    Seen.of(@earlier_request else asked)
  }

  // A refusal brings the file up to date, and that one stop covers all that has changed so far.
  fn after_refusal(refusal: CallError) -> CallError {
    if refusal.kind != :invalid { return refusal }
    await next_draw()
    notice_changes()
    have_both_changed = @have_hints_changed and @earlier_request is not none
    (@earlier_request, @have_hints_changed) = (none, false)
    if not have_both_changed { return refusal }
    calls.invalid("{refusal.message} Their ticks or the hints on offer have changed too.")
  }
}
