// The first screen has the current puzzles, the user's drafts, and then the puzzles of past weeks.
import ../../src/home { News, PuzzleNews }
import ../../src/puzzles { ShownPuzzle }
import ./layout { Shell }
import ./past_puzzles { PastPuzzles }
import ./past_time { PastTime }
import ./puzzle_parts { StageBadge, byline, waiting_for }

view Home() at "/" in Shell {
  live listed = await Server.puzzles.list()
  live news = await Server.home.news()
  live current = @listed.filter(it => is_current(it, @news))
  live drafts = @listed.filter(it => it.stage == :draft)
  live past = @listed.filter(it => it.stage == :closed and not is_current(it, @news))

  <div class="stack home">
    <h1>"On the lunchroom table"</h1>
    if @current.is_empty() {
      <div class="empty">
        <p>"There's no puzzle this week yet. Could it be your turn?"</p>
        <a class="button primary" href="/new">"Set this week's puzzle"</a>
      </div>
    }
    for shown in @current { <PuzzleCard shown={shown} news={news_of(shown, @news)}/> }
    for shown in @drafts { <DraftCard shown={shown}/> }
    if not @past.is_empty() {
      <h2 class="past">"Past weeks"</h2>
      <PastPuzzles closed={@past}/>
    }
  </div>
}

fn news_of(shown: ShownPuzzle, news: [PuzzleNews]) -> News? {
  news.first_where(it => it.puzzle_id == shown.id)?.news
}

// A request that outlasts its puzzle would otherwise be forgotten.
fn is_current(shown: ShownPuzzle, news: [PuzzleNews]) -> Bool {
  shown.stage == :open or news_of(shown, news) is some(:requests_to_answer(_) | :awaiting_answer(_))
}

view PuzzleCard(shown: ShownPuzzle, news: News?) {
  <div class="card stack sheet-of-paper">
    <hgroup>
      <h2>{shown.wording.title}</h2>
      <p class="row"><StageBadge stage={shown.stage}/><span>{byline(shown)}</span></p>
    </hgroup>
    <p class="statement written">{shown.wording.statement}</p>
    <div class="row actions">
      if shown.is_mine or news is some(:requests_to_answer(_) | :helping) {
        <a class="button primary" href="/desk/{shown.id}">"Go to your desk"</a>
      } else {
        <a class="button primary" href="/puzzles/{shown.id}">"Go to the hint desk"</a>
      }
      if news is some(latest) { <NewsLine news={latest} setter={shown.setter}/> }
    </div>
  </div>
}

view NewsLine(news: News, setter: Str) {
  match news {
    :requests_to_answer(count) => <span class="status warning">
      "{count.with_noun("person is", "people are")} waiting for you"
    </span>
    :helping => <span class="status success">"You're helping"</span>
    :awaiting_answer(has_helpers) => <span class="status warning">
      {waiting_for(setter, has_helpers)}
    </span>
    :answered(answerer, when) => <span class="status primary">
      <span>"{answerer} answered you " <PastTime at={when}/></span>
    </span>
    :solved => <span class="status success">"You've solved it"</span>
  }
}

view DraftCard(shown: ShownPuzzle) {
  <div class="card row">
    <h3>{shown.wording.title}</h3>
    <StageBadge stage={:draft}/>
    <a class="button end" href="/desk/{shown.id}">"Keep working on it"</a>
  </div>
}
