// The setter's side of a puzzle.
import ../../src/insights
import ../../src/puzzles
import ./insight_list { Insights }
import ./layout { Shell }
import ./puzzle_parts { PuzzleHeader }
import ./stage_buttons { StageButtons }

view DeskScreen(id: Text) at "/desk/{id}" in Shell {
  live shown = await Server.puzzles.one(id)
  live listed = await Server.insights.list(id)

  <title>{@shown.wording.title}</title>
  <PuzzleHeader shown={@shown}>
    <a class="button ghost" href="/puzzles/{id}">"Read the puzzle"</a>
    <StageButtons shown={@shown}/>
  </PuzzleHeader>
  <Insights puzzle_id={id} listed={@listed}/>
}
