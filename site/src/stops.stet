// Stops an answer once, if what it rests on has changed while the request was on screen. The answer
// goes with what was there before the change, so the server refuses it and says why.
//
// calls.deciding_on won't do here, since it takes whatever arrives while a tick is being saved for
// that tick's own doing.
import calls { CallError, Seen }
import ../../src/answering { Offer, ReplyText, SolverFile }
import ../../src/request { ShownRequest }

pub helper answering_with_stops(solver_id: Str, file: SolverFile) {
  // This outlasts the request, so that one which takes its place counts as a change.
  pub var latest_request = file.waiting

  // What that took the place of, until there has been a stop.
  var earlier_request: ShownRequest? = none

  task follow_file {
    restart on file.waiting

    notice_changes()
  }

  fn notice_changes() {
    if file.waiting is some(asked) and asked != @latest_request {
      (@earlier_request, @latest_request) = (@latest_request, asked)
    }
  }

  pub fn release(asked: ShownRequest, offer: Offer) {
    // allow(unchecked-edit): The offers are meant to change with each tick.
    await Server.answering.release(solver_id, as_read(asked), Seen.of(offer)) catch e {
      fail after_refusal(e)
    }
  }

  pub fn reply(asked: ShownRequest, text: ReplyText) {
    await Server.answering.reply(solver_id, as_read(asked), text) catch e { fail after_refusal(e) }
  }

  fn as_read(asked: ShownRequest) -> Seen<ShownRequest> {
    // allow(unchecked-edit): This helper does the job of deciding_on.
    Seen.of(@earlier_request else asked)
  }

  // A refusal brings the file up to date, so one stop covers all that has changed so far.
  fn after_refusal(refusal: CallError) -> CallError {
    if refusal.kind != :invalid { return refusal }
    notice_changes()
    @earlier_request = none
    refusal
  }
}
