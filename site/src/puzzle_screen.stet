// One puzzle, as its solvers see it.
import ../../src/asking
import ../../src/helping
import ../../src/puzzles { ShownPuzzle }
import ./layout { Shell }
import ./puzzle_parts { PuzzleHeader }
import ./solver_panel { SolverPanel }
import ./stage_buttons { StageButtons }

view PuzzleScreen(id: Text) at "/puzzles/{id}" in Shell {
  live shown = await Server.puzzles.one(id)
  live thread = await Server.asking.thread(id)
  live waiting = await Server.asking.waiting()
  live helpers = await Server.helping.names(id)

  <title>{@shown.wording.title}</title>
  <PuzzleHeader shown={@shown}>
    if @shown.is_mine {
      <a class="button ghost" href="/puzzles/{id}/edit">"Edit the wording"</a>
      <a class="button" href="/desk/{id}">"Go to your desk"</a>
    } else {
      <StageButtons shown={@shown}/>
    }
  </PuzzleHeader>
  <div class="side-by-side">
    <Statement shown={@shown}/>
    if not @shown.is_mine {
      <SolverPanel shown={@shown} thread={@thread} waiting={@waiting} helpers={@helpers}/>
    }
  </div>
}

view Statement(shown: ShownPuzzle) {
  <div class="card stack sheet-of-paper">
    <p class="statement written">{shown.wording.statement}</p>
    if not shown.solution.is_blank() {
      <details>
        <summary>"Show the answer"</summary>
        <p class="written">{shown.solution}</p>
      </details>
    }
  </div>
}
