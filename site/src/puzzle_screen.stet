// One puzzle, as its solvers see it.
import ../../src/puzzles
import ./layout { Shell }
import ./puzzle_parts { PuzzleHeader }
import ./stage_buttons { StageButtons }

view PuzzleScreen(id: Text) at "/puzzles/{id}" in Shell {
  live shown = await Server.puzzles.one(id)

  <title>{@shown.wording.title}</title>
  <PuzzleHeader shown={@shown}>
    if @shown.is_mine {
      <a class="button ghost" href="/puzzles/{id}/edit">"Edit the wording"</a>
      <a class="button" href="/desk/{id}">"Go to your desk"</a>
    } else {
      <StageButtons shown={@shown}/>
    }
  </PuzzleHeader>
  <div class="card stack sheet-of-paper">
    <p class="statement written">{@shown.wording.statement}</p>
    if not @shown.solution.is_blank() {
      <details>
        <summary>"Show the answer"</summary>
        <p class="written">{@shown.solution}</p>
      </details>
    }
  </div>
}
