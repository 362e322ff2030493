// These tests break each rule in `State.rules` on purpose. The mutations never do, so nothing else
// would notice if a rule were weakened or removed.
import ./insight_map { details, diamond }
import ./progress { hint }
import ./puzzle { Stage, Wording }

fn puzzle_by(setter_id: Str, stage: Stage) -> Puzzle {
  wording = Wording { title: "Lockers", statement: "Which stay open?" }
  Puzzle { setter_id, wording, set_at: Moment.epoch(), stage }
}

fn request_about(puzzle_id: Str) -> Request {
  Request { puzzle_id, description: "Help", asked_at: Moment.epoch() }
}

// The diamond's hints are "A nudge" and so on.
fn text_of(sent: Hint) -> Text { "{Char(u8(64 + sent.insight_id))} {sent.strength.name}" }

fn answered_with(sent: Hint?) -> Exchange {
  text = sent.map(text_of) else "Keep going"
  request = request_about("open")
  Exchange { request, hint: sent, text, answered_at: Moment.epoch(), answerer_id: "ann" }
}

const bos_progress = Progress { ticked: [1], used: [hint(2, :nudge)] }

// Ann has set a puzzle at each stage, whose id is that stage's name. The open one has the diamond's
// insights. Bo has shown A, has had B's nudge, and has asked again.
fn sample_state() -> State {
  var sample = State {}
  for stage in Stage.all { sample.puzzles.insert(stage.name, puzzle_by("ann", stage)) }
  sample.requests.insert("bo", Private("bo", request_about("open")))
  sample.attempts.insert(("open", "bo"), Attempt {})
  sample.insights.insert("open", Private("ann", diamond()))
  sample.progress.insert(("open", "bo"), Private("ann", bos_progress))
  sample.exchanges.insert(("open", "bo", 0), Private("bo", answered_with(hint(2, :nudge))))
  sample
}

// Returns the name of the rule that stops `user_id` from making this edit, or "" if none does.
fn broken_rule(user_id: Str, role: Role = :member, make_edit: fn(edit State)) -> Text {
  broken_rule_from(sample_state(), user_id, role, make_edit)
}

fn broken_rule_from(before: State, user_id: Str, role: Role, make_edit: fn(edit State)) -> Text {
  var after = copy before, tx = saved_state.fake_tx(user_id, Moment.epoch(), role.rank())
  make_edit(edit after)
  saved_state.run_rules(before, after, edit tx)
  if tx.broken_rule is some(rule) { "{rule.text()}" } else { "" }
}

test "only staff can set someone else's name" {
  expect broken_rule("ann", db => db.names.put("ann", "Ann")) == ""
  expect broken_rule("bo", db => db.names.put("ann", "Ann")).contains("someone else's name")
  expect broken_rule("bo", :staff, db => db.names.put("ann", "Ann")) == ""
}

test "nobody turns off someone else's mail" {
  expect broken_rule("ann", db => db.muted.put("ann", true)) == ""
  expect broken_rule("bo", db => db.muted.put("ann", true)).contains("someone else's mail")
}

test "only its setter changes a puzzle" {
  rule = "only its setter changes a puzzle"
  expect broken_rule("bo", db => db.puzzles.put("new", puzzle_by("bo", :draft))) == ""
  expect broken_rule("bo", db => db.puzzles.put("new", puzzle_by("ann", :draft))).contains(rule)
  expect broken_rule("bo", db => db.puzzles.put("open", puzzle_by("bo", :open))).contains(rule)
  expect broken_rule("bo", :admin, db => db.puzzles.remove("draft")).contains(rule)
}

test "staff may close someone else's puzzle, and do no more than that" {
  closed = puzzle_by("ann", :closed)
  spoiled = Puzzle { ..closed, solution: "Ten" }
  expect broken_rule("bo", :staff, db => db.puzzles.put("open", closed)) == ""
  expect broken_rule("bo", db => db.puzzles.put("open", closed)).contains("only its setter")
  expect broken_rule("bo", :staff, db => db.puzzles.put("open", spoiled))
    .contains("only its setter")
  expect broken_rule("bo", :staff, db => db.puzzles.put("draft", closed))
    .contains("only its setter")
}

test "a puzzle that has been opened stays on show" {
  id = each("open", "closed")
  expect broken_rule("ann", db => db.puzzles.remove("draft")) == ""
  expect broken_rule("ann", db => db.puzzles.remove(id)).contains("stays on show")
  expect broken_rule("ann", db => db.puzzles.put(id, puzzle_by("ann", :draft)))
    .contains("stays on show")
}

test "a setter begins only so many puzzles in a week" {
  (rule, draft) = ("only so many puzzles", puzzle_by("ann", :draft))
  backdated = Puzzle { ..draft, set_at: Moment.epoch() - 168h }
  expect broken_rule("ann", db => db.puzzles.put("new", backdated)).contains(rule)
  expect broken_rule("ann", db => {
    for id in ["one", "two"] { db.puzzles.put(id, draft) }
  }).contains(rule)

  var before = sample_state()
  for number in 4..=19 { before.puzzles.put("{number}", draft) }
  expect broken_rule_from(before, "ann", :member, db => db.puzzles.put("20", draft)) == ""
  before.puzzles.put("20", draft)
  expect broken_rule_from(before, "ann", :member, db => db.puzzles.put("21", draft)).contains(rule)
}

test "only its setter changes a puzzle's insights, and can't hand them to a solver" {
  rule = "only its setter changes a puzzle's insights"
  expect broken_rule("ann", db => db.insights.put("draft", Private("ann", diamond()))) == ""
  expect broken_rule(each("ann", "bo"), db => db.insights.put("draft", Private("bo", diamond())))
    .contains(rule)
}

test "an insight's id is never used again" {
  (rule, with_d) = ("never used again", Private("ann", diamond()))
  expect broken_rule("ann", db => db.insights.remove("open")).contains(rule)
  expect broken_rule("ann", db => db.insights.put("open", Private("ann", InsightMap())))
    .contains(rule)

  var before = sample_state(), map = diamond()
  map.remove(4)
  before.insights.put("open", Private("ann", map))
  expect broken_rule_from(before, "ann", :member, db => db.insights.put("open", with_d))
    .contains(rule)
  _ = map.add(details("D"))
  with_new_d = Private("ann", map)
  expect broken_rule_from(before, "ann", :member, db => db.insights.put("open", with_new_d)) == ""
}

test "a change to a puzzle or its insights changes no ticks" {
  rule = broken_rule("ann", db => {
    if each(true, false) {
      db.puzzles.put("closed", puzzle_by("ann", :open))
    } else {
      db.insights.put("draft", Private("ann", diamond()))
    }

    set_progress(edit db, "bo", Progress { ..bos_progress, ticked: [] })
  })

  expect rule.contains("its insights changes no ticks")
}

// Saves a request from Cy, without any of the mutation's checks.
fn force_request(edit db: State) {
  db.requests.put("cy", Private("cy", request_about("open")))
  db.attempts.put(("open", "cy"), Attempt {})
  db.request_times.put("cy", db.recent_requests("cy", Moment.epoch()) + [Moment.epoch()])
}

test "nobody speaks for another solver" {
  (rule, from_cy) = ("another solver", Private("cy", request_about("open")))
  expect broken_rule("cy", force_request) == ""
  expect broken_rule(each("ann", "bo"), db => db.requests.put("cy", from_cy)).contains(rule)
  expect broken_rule("cy", db => db.requests.remove("bo")).contains(rule)
  expect broken_rule("cy", db => db.attempts.put(("closed", "bo"), Attempt {})).contains(rule)
}

test "a request is about someone else's open puzzle" {
  (who, puzzle_id) = each(("ann", "open"), ("cy", "draft"), ("cy", "closed"), ("cy", "missing"))
  asked = Private(who, request_about(puzzle_id))
  expect broken_rule(who, db => db.requests.put(who, asked)).contains("open puzzle")
}

test "a second request doesn't replace an open one" {
  reworded = Private("bo", Request { ..request_about("open"), description: "More" })
  second = Private("bo", Request { ..request_about("open"), asked_at: Moment.epoch() + 1s })
  expect broken_rule("bo", db => db.requests.put("bo", reworded)) == ""
  expect broken_rule("bo", db => db.requests.put("bo", second)).contains("second request")
}

test "a solver makes only so many requests in a week" {
  (rule, uncounted) = ("only so many requests", Private("cy", request_about("open")))
  expect broken_rule("cy", db => db.requests.put("cy", uncounted)).contains(rule)

  var before = sample_state()
  before.request_times.put("cy", List.filled(149, Moment.epoch()))
  expect broken_rule_from(before, "cy", :member, force_request) == ""
  before.request_times.put("cy", List.filled(150, Moment.epoch()))
  expect broken_rule_from(before, "cy", :member, force_request).contains(rule)
  expect broken_rule_from(before, "cy", :member, db => db.request_times.remove("cy")).contains(rule)
}

test "whoever has asked stays on the desk" {
  unlisted = broken_rule("cy", db => {
    force_request(edit db)
    db.attempts.remove(("open", "cy"))
  })

  expect unlisted.contains("stays on the desk")
  expect broken_rule("bo", db => db.attempts.remove(("open", "bo"))).contains("stays on the desk")
}

test "a solver can't tick an insight" {
  ticks = Progress { ..bos_progress, ticked: [1, 2] }
  expect broken_rule("ann", db => db.progress.put(("open", "bo"), Private("ann", ticks))) == ""
  forged = Private(each("ann", "bo"), ticks)
  expect broken_rule("bo", db => db.progress.put(("open", "bo"), forged)).contains("helper ticks")
}

// Answers Bo, without any of the mutations' checks.
fn force_answer(edit db: State, sent: Hint?, number: Int = 1) {
  var so_far = db.progress_at(("open", "bo"))
  if sent is some(released) { so_far.used.push(released) }
  db.progress.put(("open", "bo"), Private("ann", so_far))
  db.exchanges.put(("open", "bo", number), Private("bo", answered_with(sent)))
  db.requests.remove("bo")
}

test "the desk answers a request once, and for good" {
  rule = "once, and for good"
  expect broken_rule("ann", db => force_answer(edit db, none)) == ""
  expect broken_rule("bo", db => force_answer(edit db, none)).contains(rule)
  expect broken_rule("ann", db => force_answer(edit db, none, number: 0)).contains(rule)
  expect broken_rule("ann", db => db.exchanges.remove(("open", "bo", 0))).contains(rule)

  answered_twice = broken_rule("ann", db => {
    for number in [1, 2] { force_answer(edit db, none, number) }
  })

  left_open = broken_rule("ann", db => {
    db.exchanges.put(("open", "bo", 1), Private("bo", answered_with(none)))
  })

  expect answered_twice.contains(rule) and left_open.contains(rule)
}

test "an answer names whoever sent it" {
  misnamed = Exchange { ..answered_with(none), answerer_id: each(none, some("bo")) }
  rule = broken_rule("ann", db => {
    force_answer(edit db, none)
    db.exchanges.put(("open", "bo", 1), Private("bo", misnamed))
  })

  expect rule.contains("names whoever sent it")
}

test "a released hint is fair, and counts as used" {
  expect broken_rule("ann", db => force_answer(edit db, hint(2, :clue))) == ""
  unfair =
    each(hint(1, :nudge), hint(2, :nudge), hint(2, :giveaway), hint(4, :nudge), hint(9, :nudge))
  expect broken_rule("ann", db => force_answer(edit db, unfair)).contains("is fair")

  not_counted = broken_rule("ann", db => {
    force_answer(edit db, hint(2, :clue))
    db.progress.put(("open", "bo"), Private("ann", bos_progress))
  })

  expect not_counted.contains("counts as used")
}

test "the words of a later step, or of another strength, can't be sent as a fair hint" {
  text = each("D giveaway", "D clue", "B giveaway", "B nudge")
  spoiler = Exchange { ..answered_with(hint(2, :clue)), text }
  rule = broken_rule("ann", db => {
    force_answer(edit db, spoiler.hint)
    db.exchanges.put(("open", "bo", 1), Private("bo", spoiler))
  })

  expect rule.contains("is fair")
}

test "a used hint stays used" {
  forgotten = Private("ann", Progress { ticked: [1] })
  expect broken_rule("ann", db => db.progress.put(("open", "bo"), forgotten)).contains("stays used")
}

fn set_progress(edit db: State, solver_id: Str, so_far: Progress) {
  db.progress.put(("open", solver_id), Private("ann", so_far))
}

test "a hint is only used up by being sent" {
  rule = "used up by being sent"
  with_clue = Progress { ticked: [1], used: [hint(2, :nudge), hint(2, :clue)] }
  expect broken_rule("ann", db => set_progress(edit db, "bo", with_clue)).contains(rule)

  used_by_reply = broken_rule("ann", db => {
    force_answer(edit db, none)
    set_progress(edit db, "bo", with_clue)
  })

  used_by_another_hint = broken_rule("ann", db => {
    force_answer(edit db, hint(3, :nudge))
    set_progress(edit db, "bo", Progress { ..with_clue, used: with_clue.used + [hint(3, :nudge)] })
  })

  used_by_another_solver = broken_rule("ann", db => {
    force_answer(edit db, hint(3, :nudge))
    set_progress(edit db, "cy", Progress { used: [hint(3, :nudge)] })
  })

  expect used_by_reply.contains(rule)
  expect used_by_another_hint.contains(rule) and used_by_another_solver.contains(rule)
}

test "neither a release nor a reply ticks an insight, or unticks one" {
  (sent, solver_id) = (each(none, some(hint(2, :clue))), each("bo", "cy"))
  ticked: List<Int> = each([1, 2], [3])
  rule = broken_rule("ann", db => {
    force_answer(edit db, sent)
    so_far = Progress { ..db.progress_at(("open", solver_id)), ticked }
    set_progress(edit db, solver_id, so_far)
  })

  expect rule.contains("changes no ticks")
}

test "a solver can withdraw their request, but the setter can't drop it unanswered" {
  expect broken_rule("bo", db => db.requests.remove("bo")) == ""
  expect broken_rule("ann", db => db.requests.remove("bo")).contains("withdrawn or answered")
}

// No change can make the record wrong, but an older release or a migration might. Bo has really had
// just B's nudge.
test "a wrong record of used hints doesn't get a hint repeated, or a weaker one skipped" {
  (record, released) = each(
    (Progress { ticked: [1] }, hint(2, :nudge)),
    (Progress { ticked: [1], used: [hint(3, :nudge)] }, hint(3, :clue)),
    (Progress { ticked: [1], used: [hint(2, :nudge), hint(2, :clue)] }, hint(2, :giveaway)),
  )

  var before = sample_state()
  set_progress(edit before, "bo", record)
  expect broken_rule_from(before, "ann", :member, db => force_answer(edit db, released))
    .contains("before the weaker ones")
}

// ## Offers to help

const dis_offer = HelpOffer { address: "di@example.com", offered_at: Moment.epoch() }

// Saves an offer from someone who has solved the puzzle, without any of the mutation's checks.
fn force_offer(edit db: State, puzzle_id: Str = "open", who: Str = "di") {
  db.attempts.put((puzzle_id, who), Attempt { is_solved: true })
  db.help_offers.put((puzzle_id, who), dis_offer)
  db.request_times.put(who, db.recent_requests(who, Moment.epoch()) + [Moment.epoch()])
}

fn with_offer() -> State {
  var sample = sample_state()
  force_offer(edit sample)
  sample
}

test "an offer is made by its own solver, and answered by the setter" {
  rule = "made by its own solver"
  key: (Text, Text) = ("open", "di")
  declined = HelpOffer { ..dis_offer, is_declined: true }
  var before = with_offer()
  expect broken_rule_from(before, "di", :member, db => db.help_offers.remove(key)) == ""
  expect broken_rule_from(before, "ann", :member, db => db.help_offers.put(key, declined)) == ""
  expect broken_rule_from(before, each("ann", "bo"), :admin, db => db.help_offers.remove(key))
    .contains(rule)
  expect broken_rule_from(before, "bo", :admin, db => db.help_offers.put(key, declined))
    .contains(rule)

  before.help_offers.remove(key)
  expect broken_rule_from(before, "ann", :member, db => force_offer(edit db)).contains(rule)
}

test "an offer is about someone else's open puzzle" {
  expect broken_rule("di", db => force_offer(edit db)) == ""
  (who, puzzle_id) = each(("ann", "open"), ("di", "draft"), ("di", "closed"), ("di", "missing"))
  expect broken_rule(who, db => force_offer(edit db, puzzle_id, who)).contains("an offer is about")
}

test "an offer counts toward the week's requests" {
  uncounted = broken_rule("di", db => {
    force_offer(edit db)
    db.request_times.remove("di")
  })

  var before = sample_state()
  before.request_times.put("di", List.filled(150, Moment.epoch()))
  too_many = broken_rule_from(before, "di", :member, db => force_offer(edit db))
  expect uncounted.contains("only so many requests") and too_many.contains("only so many requests")
}

test "whoever has an offer waiting has solved the puzzle" {
  rule = broken_rule_from(each(sample_state(), with_offer()), "di", :member, db => {
    if not db.has_offered("open", "di") { force_offer(edit db) }
    db.attempts.put(("open", "di"), Attempt {})
  })

  expect rule.contains("has solved the puzzle")
}

// ## Helpers

const dis_row = Helper { address: "di@example.com", accepted_at: Moment.epoch() }

fn force_accept(edit db: State) {
  db.help_offers.remove(("open", "di"))
  db.helpers.put(("open", "di"), dis_row)
}

fn with_helper(has_stopped: Bool = false) -> State {
  var sample = with_offer()
  sample.help_offers.remove(("open", "di"))
  sample.helpers.put(("open", "di"), Helper { ..dis_row, has_stopped })
  sample
}

test "a helper has offered and been accepted" {
  rule = "offered and been accepted"
  expect broken_rule_from(with_offer(), "ann", :member, force_accept) == ""
  expect broken_rule_from(with_offer(), "di", :admin, force_accept).contains(rule)
  expect broken_rule_from(with_offer(), "bo", :admin, force_accept)
    .contains("answered by the setter")
  expect broken_rule_from(
    with_offer(),
    "ann",
    :member,
    db => db.helpers.put(("open", "di"), dis_row),
  ).contains(rule)

  var declined = with_offer(), closed = with_offer()
  declined.help_offers.put(("open", "di"), HelpOffer { ..dis_offer, is_declined: true })
  closed.puzzles.put("open", puzzle_by("ann", :closed))
  for before in [sample_state(), with_helper(has_stopped: true), declined, closed] {
    expect broken_rule_from(before, "ann", :member, force_accept).contains(rule)
  }
}

test "a helper steps down or is removed by the setter, and stays on record" {
  (rule, stopped) = ("stays on record", Helper { ..dis_row, has_stopped: true })
  for who in ["ann", "di"] {
    expect broken_rule_from(
      with_helper(),
      who,
      :member,
      db => db.helpers.put(("open", "di"), stopped),
    ) == ""
    expect broken_rule_from(with_helper(), who, :member, db => db.helpers.remove(("open", "di")))
      .contains(rule)
  }

  expect broken_rule_from(
    with_helper(),
    "bo",
    :admin,
    db => db.helpers.put(("open", "di"), stopped),
  ).contains(rule)
  expect broken_rule("ann", db => db.helpers.put(("open", "di"), stopped)).contains(rule)
}

test "a puzzle has at most five helpers at once" {
  var before = with_offer()
  before.helpers.put(("closed", "0"), dis_row)
  before.helpers.put(("open", "0"), Helper { ..dis_row, has_stopped: true })
  for number in 1..=4 { before.helpers.put(("open", "{number}"), dis_row) }
  expect broken_rule_from(before, "ann", :member, force_accept) == ""
  before.helpers.put(("open", "5"), dis_row)
  expect broken_rule_from(before, "ann", :member, force_accept).contains("only so many helpers")
}

test "whoever has helped stays solved" {
  before = with_helper(has_stopped: each(true, false))
  expect broken_rule_from(before, "di", :member, db => db.attempts.put(("open", "di"), Attempt {}))
    .contains("has solved the puzzle")
}

test "nobody who has helped with a puzzle has a request about it" {
  (rule, asked) = ("has a request about it", Private("di", request_about("open")))
  asks_later = broken_rule_from(with_helper(has_stopped: each(true, false)), "di", :member, db => {
    db.requests.put("di", asked)
    db.request_times.put("di", [Moment.epoch(), Moment.epoch()])
  })

  var asking = with_offer()
  asking.requests.put("di", asked)
  expect asks_later.contains(rule)
    and broken_rule_from(asking, "ann", :member, force_accept).contains(rule)
}

test "only a current helper ticks for the setter, and can't take the ticks for their own" {
  ticks = Progress { ..bos_progress, ticked: [1, 2] }
  expect broken_rule_from(with_helper(), "di", :member, db => set_progress(edit db, "bo", ticks))
    == ""
  outsider = each(with_offer(), with_helper(has_stopped: true))
  by_outsider = broken_rule_from(outsider, "di", :member, db => set_progress(edit db, "bo", ticks))
  taken = broken_rule_from(with_helper(), "di", :member, db => {
    db.progress.put(("open", "bo"), Private("di", ticks))
  })

  expect by_outsider.contains("helper ticks") and taken.contains("helper ticks")
}

fn force_dis_reply(edit db: State) {
  db.exchanges.put(("open", "bo", 1), Private("bo", Exchange {
    ..answered_with(none),
    answerer_id: "di",
  }))

  db.requests.remove("bo")
}

test "only a current helper answers for the setter, and can't drop a request unanswered" {
  expect broken_rule_from(with_helper(), "di", :member, force_dis_reply) == ""
  outsider = each(with_offer(), with_helper(has_stopped: true))
  expect broken_rule_from(outsider, "di", :member, force_dis_reply).contains("another solver")
  expect broken_rule_from(with_helper(), "di", :member, db => db.requests.remove("bo"))
    .contains("withdrawn or answered")
}
