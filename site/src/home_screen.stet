// The first screen has the open puzzles, the user's drafts, and then the puzzles of past weeks.
import ../../src/puzzles { ShownPuzzle }
import ./layout { Shell }
import ./past_puzzles { PastPuzzles }
import ./puzzle_parts { StageBadge, byline }

view Home() at "/" in Shell {
  live listed = await Server.puzzles.list()
  live open = @listed.filter(it => it.stage == :open)
  live drafts = @listed.filter(it => it.stage == :draft)
  live closed = @listed.filter(it => it.stage == :closed)

  <h1>"On the lunchroom table"</h1>
  if @open.is_empty() {
    <div class="empty">
      <p>"There's no puzzle this week yet. Could it be your turn?"</p>
      <a class="button primary" href="/new">"Set this week's puzzle"</a>
    </div>
  }
  for shown in @open + @drafts { <PuzzleCard shown={shown}/> }
  if not @closed.is_empty() {
    <section>
      <h2>"Past weeks"</h2>
      <PastPuzzles closed={@closed}/>
    </section>
  }
}

view PuzzleCard(shown: ShownPuzzle) {
  <article class="card stack" class.sheet-of-paper={shown.stage == :open}>
    <hgroup>
      <h2>{shown.wording.title}</h2>
      <p class="row"><StageBadge stage={shown.stage}/><span>{byline(shown)}</span></p>
    </hgroup>
    if shown.stage == :open { <p class="statement written">{shown.wording.statement}</p> }
    <div class="row">
      if shown.stage == :draft {
        <a class="button" href="/desk/{shown.id}">"Keep working on it"</a>
      } else if shown.is_mine {
        <a class="button primary" href="/desk/{shown.id}">"Go to your desk"</a>
      } else {
        <a class="button primary" href="/puzzles/{shown.id}">"Go to the hint desk"</a>
      }
    </div>
  </article>
}
