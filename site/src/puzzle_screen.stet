// One puzzle.
import ../../src/puzzles
import ./layout { Shell }
import ./puzzle_parts { PuzzleHeader }

view PuzzleScreen(id: Text) at "/puzzles/{id}" in Shell {
  live shown = await Server.puzzles.one(id)

  <title>{@shown.wording.title}</title>
  <PuzzleHeader shown={@shown}>
    if @shown.is_mine {
      <a class="button ghost" href="/puzzles/{id}/edit">"Edit the wording"</a>
      <a class="button" href="/desk/{id}">"Go to your desk"</a>
    }
  </PuzzleHeader>
  <p class="statement written">{@shown.wording.statement}</p>
}
