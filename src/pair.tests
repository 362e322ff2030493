// What the scenes share, in which a solver asks and someone at the desk answers.
import calls { Edit, ExportCall, Seen }
import test_tabs { BrowserTab }
import server/scenarios { TestClient }
import ./account { joined }
import ./answering { SolverFile }
import ./asking
import ./example { open_example }
import ./group_hint { Audience }
import ./helping { Volunteer, Volunteers }
import ./insight_map { Details }
import ./insights
import ./people { invited }
import ./request { ShownRequest }
import ./stages { open_diamond }
import ./volunteer { Standing }

// A solver of a puzzle, and the calls that pass between them and its desk.
pub data Pair {
  setter: TestClient,
  puzzle_id: Text,
  solver: TestClient,
  solver_id: Text,
  helper: TestClient? = none,
}

// Whoever reads, ticks and answers at the desk. What only a setter may do is still done by them.
pub fn Pair.answerer(self) -> TestClient { @helper else @setter }

// Adds a solver, who asks for help.
pub fn stuck(name: Str, setter: TestClient, puzzle_id: Str) -> Pair {
  (solver, solver_id) = invited(name)
  solver.send(Server.asking.ask(puzzle_id, "{name} is stuck"))
  Pair { setter, puzzle_id, solver, solver_id }
}

// Ann has opened the diamond, and Bo has asked about it.
pub fn ann_and_bo() -> Pair {
  ann = joined("ann")
  stuck("bo", ann, open_diamond(ann))
}

// The same with the worked example.
pub fn ann_and_bo_on_example() -> Pair {
  ann = joined("ann")
  stuck("bo", ann, open_example(ann))
}

pub fn Pair.file(self) -> SolverFile {
  @answerer().send(Server.answering.file(@puzzle_id, @solver_id))
}

pub fn Pair.tick(self, ids: [Int], is_ticked: Bool = true) {
  for id in ids {
    _ = @answerer().send(Server.answering.set_tick(id, @puzzle_id, @solver_id, is_ticked))
  }
}

pub fn Pair.ask(self, description: Str = "Still stuck") {
  @solver.send(Server.asking.ask(@puzzle_id, description))
}

pub fn Pair.reword(self, description: Str) {
  asked = @seen().value
  _ = @solver.send(Server.asking.reword(asked.asked_at, Edit.of(asked.description, description)))
}

pub fn Pair.seen(self) -> Seen<ShownRequest> {
  Seen.of(@file().waiting else panic("nobody is waiting"))
}

// The call that the Release button would make now, but without the file's version, so that the
// server's other checks are reached.
pub fn Pair.releasing(self) -> ExportCall<()> {
  proposal = @file().proposal else panic("nothing is proposed")
  Server.answering.release(@solver_id, @seen(), Seen.of(proposal))
}

pub fn Pair.release(self) { @answerer().send(@releasing()) }

pub fn Pair.reply(self, text: Str) {
  @answerer().send(Server.answering.reply(@solver_id, @seen(), text))
}

pub fn Pair.received(self) -> List<Text> {
  @solver.send(Server.asking.thread(@puzzle_id)).history.map(it => it.text)
}

pub fn Pair.edit_insight(self, id: Int, change: fn(edit Details)) {
  saved = @setter.send(Server.insights.list(@puzzle_id)).first_where(it => it.id == id) else never
  var edited = copy saved.details
  change(edit edited)
  _ = @setter.send(Server.insights.change(@puzzle_id, id, Edit.of(saved.details, edited)))
}

// ## Screens, each in a new tab

// The puzzle, as the solver sees it.
pub fn Pair.page(self) -> BrowserTab { @solver.open_tab("/puzzles/{@puzzle_id}") }

pub fn Pair.desk(self) -> BrowserTab { @answerer().open_tab("/desk/{@puzzle_id}") }

pub fn Pair.file_tab(self) -> BrowserTab {
  @answerer().open_tab("/desk/{@puzzle_id}/solvers/{@solver_id}")
}

// ## Everyone who is waiting

// Adds another solver of the same puzzle, who asks for help.
pub fn Pair.with_asker(self, name: Str) -> Pair { stuck(name, @setter, @puzzle_id) }

// Who would get the hint that's proposed for this solver.
pub fn Pair.audience(self) -> Audience {
  proposal = @file().proposal else panic("nothing is proposed")
  @answerer().send(Server.group_hint.audience(@puzzle_id, proposal))
}

// The call that "Send it" would make, if the list were opened now from this solver's file.
pub fn Pair.releasing_to_everyone(self) -> ExportCall<Int> {
  proposal = @file().proposal else panic("nothing is proposed")
  Server.group_hint.release(@puzzle_id, @audience().recipients, Seen.of(proposal))
}

pub fn Pair.release_to_everyone(self) -> Int { @answerer().send(@releasing_to_everyone()) }

// ## Helping

// Adds someone who says that they've solved the same puzzle.
pub fn Pair.with_finisher(self, name: Str) -> Pair {
  (solver, solver_id) = invited(name)
  solver.send(Server.asking.set_solved(@puzzle_id, true))
  Pair { ..self, solver, solver_id }
}

pub fn Pair.offer(self) { @solver.send(Server.helping.offer(@puzzle_id)) }

pub fn Pair.volunteers(self) -> Volunteers { @setter.send(Server.helping.volunteers(@puzzle_id)) }

// The solver's offer, as the setter is shown it.
pub fn Pair.seen_offer(self) -> Seen<Volunteer> {
  Seen.of(@volunteers().offers.first_where(it => it.id == @solver_id) else panic("none is waiting"))
}

pub fn Pair.standing(self) -> Standing { @solver.send(Server.asking.thread(@puzzle_id)).standing }

pub fn Pair.accept(self) { @setter.send(Server.helping.accept(@seen_offer())) }

// Adds someone who solves the same puzzle, offers to help, and is accepted.
pub fn Pair.with_helper(self, name: Str) -> Pair {
  added = @with_finisher(name)
  added.offer()
  added.accept()
  added
}

pub fn Pair.seen_helper(self) -> Seen<Volunteer> {
  Seen.of(@volunteers().helpers.first_where(it => it.id == @solver_id) else panic("not helping"))
}

pub fn Pair.remove(self) { @setter.send(Server.helping.remove(@seen_helper())) }

pub fn Pair.step_down(self) { @solver.send(Server.helping.step_down(@puzzle_id)) }

pub fn Pair.helper_names(self) -> List<Text> { @solver.send(Server.helping.names(@puzzle_id)) }

// The same solver, with the other pair's solver as their answerer.
pub fn Pair.answered_by(self, other: Pair) -> Pair { Pair { ..self, helper: other.solver } }
