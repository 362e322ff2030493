// Stops an answer once, if what it rests on was changed from elsewhere while the request was on
// screen. The answer goes as if from an earlier screen, so the server refuses it and says why.
//
// calls.deciding_on won't do here, since it takes whatever arrives while a tick is being saved for
// that tick's own doing.
import calls { CallError, Seen }
import ../../src/answering { ReplyText, SolverFile }
import ../../src/request { ShownRequest }
import ../../src/worded_hint { WordedHint }

// No file has this version. The earlier one won't do, since a tick may have brought it back.
const outdated_version = ""

pub helper answering_with_stops(puzzle_id: Str, solver_id: Str, file: SolverFile) {
  // Any answer rests on the request. A hint also rests on the ticks and the hints to choose from,
  // which the file's version stands for.
  var request = Watched<ShownRequest> { latest: file.waiting }
  var version = Watched<Text> { latest: file.version }

  pub live is_saving_tick = tick.running

  task follow_file {
    restart on file.waiting, file.version, @is_saving_tick

    notice_changes()
  }

  fn notice_changes() {
    // While a tick is being saved, the file may or may not have it yet.
    if not @is_saving_tick { notice_version(file.version) }

    // A request that has ended is remembered, so that one which takes its place is a change.
    if file.waiting is some(asked) { @request.notice(asked) }
  }

  // Nothing counts as a change until there has been a request to answer.
  fn notice_version(current: Text) {
    if @request.latest is none { @version.accept(current) } else { @version.notice(current) }
  }

  pub action tick(insight_id: Int, is_ticked: Bool) {
    overlap if running

    versions = await Server.answering.set_tick(insight_id, puzzle_id, solver_id, is_ticked)
    notice_version(versions.before)
    @version.accept(versions.after)
  }

  pub fn release(asked: ShownRequest, hint: WordedHint) {
    is_stop_due = @request.has_changed() or @version.has_changed()
    version_read = if is_stop_due { outdated_version } else { file.version }

    // allow(unchecked-edit): The version covers the hints.
    await Server.answering.release(solver_id, as_read(asked), Seen.of(hint), version_read) catch e {
      fail await count_as_stop(e)
    }
  }

  pub fn reply(asked: ShownRequest, text: ReplyText) {
    await Server.answering.reply(solver_id, as_read(asked), text) catch e {
      fail await count_as_stop(e)
    }
  }

  fn as_read(asked: ShownRequest) -> Seen<ShownRequest> {
    // allow(unchecked-edit): This helper does the job of deciding_on.
    Seen.of(@request.earlier else asked)
  }

  // A refusal brings the file up to date, and that one stop covers all that has changed so far.
  // This returns the error to show.
  fn count_as_stop(failure: CallError) -> CallError {
    if failure.kind != :invalid { return failure }
    await next_draw()
    notice_changes()
    explained(failure, @request.take_change(), @version.take_change())
  }
}

// The server gives just one reason, and it looks at the request first.
fn explained(
  refusal: CallError,
  has_request_changed: Bool,
  has_version_changed: Bool,
) -> CallError {
  if not (has_request_changed and has_version_changed) { return refusal }
  calls.invalid("{refusal.message} Their ticks or the hints on offer have changed too.")
}

// ## Watching for a change

// `earlier` is what the latest value took the place of, if that still calls for a stop.
type Watched<T: Equal + Copy + Owned> { latest: T?, earlier: T? = none }

// Takes in a value that may have been changed from elsewhere.
fn Watched.notice(edit self, value: T) {
  if value != @latest { (@earlier, @latest) = (@latest, value) }
}

// Takes in a value that calls for no stop. One that was already due stays due.
fn Watched.accept(edit self, value: T) { @latest = value }

fn Watched.has_changed(self) -> Bool { @earlier is not none }

// Returns whether a stop was due, after which it no longer is.
fn Watched.take_change(edit self) -> Bool { @earlier.take() is not none }
