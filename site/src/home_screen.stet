// The first screen, which lists the puzzles.
import ../../src/puzzles { ShownPuzzle }
import ./layout { Shell }
import ./puzzle_parts { StageBadge, byline }

view Home() at "/" in Shell {
  live listed = await Server.puzzles.list()

  <h1>"On the lunchroom table"</h1>
  if @listed.is_empty() {
    <div class="empty">
      <p>"There's no puzzle this week yet. Could it be your turn?"</p>
      <a class="button primary" href="/new">"Set this week's puzzle"</a>
    </div>
  }
  for shown in @listed { <PuzzleCard shown={shown}/> }
}

view PuzzleCard(shown: ShownPuzzle) {
  <article class="card stack">
    <h2><a href="/puzzles/{shown.id}">{shown.wording.title}</a></h2>
    <p class="row muted"><StageBadge stage={shown.stage}/><span>{byline(shown)}</span></p>
  </article>
}
