// The list of insights, with their hints. Helpers can only read it.
import browser
import calls
import icons { Icon }
import locale
import extra/sortable { Sortable }
import widgets/dialog
import ../../share/strength { Strength }
import ../../src/insight_map { Insight }
import ../../src/insights
import ../../src/puzzles { ShownPuzzle }
import ./diagram { BoxTitle, Diagram }
import ./diagram_layout { Node }
import ./diagram_sizes { plain_box_height }
import ./insight_forms { EditInsight, NewInsight }
import ./strength_badge { StrengthBadge }

const tie_break = "Of two equally gentle hints, the higher goes first."

// This is the `top` of `.in-view` in insight_list.css, in pixels, with a little to spare.
const room_for_header = 80

pub view Insights(shown: ShownPuzzle, listed: [Insight]) {
  live nodes = listed.map(it => Node {
    id: it.id,
    needs: it.details.needs,
    height: plain_box_height(it.details.title),
  })

  <div class="side-by-side">
    if shown.is_mine {
      <InsightList puzzle_id={shown.id} listed={listed}/>
    } else {
      <InsightsToRead setter={shown.setter} listed={listed}/>
    }
    if not listed.is_empty() {
      <KeptInView>
        <Diagram nodes={@nodes} label="How the insights depend on each other">
          view content(id) {
            insight = listed.first_where(it => it.id == id) else return
            <div class="box"><BoxTitle title={insight.details.title}/></div>
          }
        </Diagram>
      </KeptInView>
    }
  </div>
}

// Stays put as the page scrolls, unless it's so tall that its end would then be out of reach.
view KeptInView(children: view()) {
  var fits_window = false

  fn measure(box: HTMLElement) {
    @fits_window = F64(box.offset_height + room_for_header) <= window.inner_height
  }

  <div
    class.in-view={@fits_window}
    on.mount={
      ResizeObserver(_ => measure(element)).observe(element)
      window.on_resize(_ => measure(element))
    }
  >
    children()
  </div>
}

view InsightsToRead(setter: Str, listed: [Insight]) {
  <div class="stack">
    <p class="muted">"Only {setter} and anyone helping can see these. {tie_break}"</p>
    for insight in listed {
      <div class="card"><InsightText insight={insight} listed={listed}/></div>
    }
  </div>
}

view InsightList(puzzle_id: Str, listed: [Insight]) {
  var is_adding = false
  var editing_id: Int? = none
  live moves = Server.insights.move.pending.map(call => (call.args.id, call.args.above))

  <div class="stack">
    if listed.is_empty() {
      <p class="empty">
        "What does someone have to realize to solve this? List each “aha”, beginning with the earliest. Only you and anyone helping will see them."
      </p>
    } else {
      <p class="muted">"Only you and anyone helping can see these. {tie_break}"</p>
      <Sortable
        class="insights"
        items={with_moves(listed, @moves)}
        id={insight => insight.id}
        name={insight => insight.details.title}
        label="Insights"
        by_handle_only
        on.move={Server.insights.move(puzzle_id, value.id, value.before)}
      >
        view row(insight) {
          <InsightRow
            puzzle_id={puzzle_id}
            insight={insight}
            listed={listed}
            on.edit={@editing_id = insight.id}
          />
        }
      </Sortable>
    }
    <div>
      <button class.primary={listed.is_empty()} on.click={@is_adding = true}>
        <Icon name={icons.plus}/>"Add an insight"
      </button>
    </div>
  </div>
  if @is_adding {
    <NewInsight puzzle_id={puzzle_id} listed={listed} on.close={@is_adding = false}/>
  }
  for insight in listed if insight.id == @editing_id {
    <EditInsight
      puzzle_id={puzzle_id}
      insight={insight}
      listed={listed}
      on.close={@editing_id = none}
    />
  }
}

// Makes the moves that are still being saved, so that a row stays where it was dropped.
fn with_moves(listed: [Insight], moves: [(Int, Int?)]) -> List<Insight> {
  var rows: List<Insight> = copy listed
  for (id, above) in moves {
    if above is not none and not rows.any(it => it.id == above) { continue }  // It will be refused.
    moved = rows.remove(rows.find_where(it => it.id == id) else continue)
    rows.insert(rows.find_where(it => it.id == above) else rows.size, moved)
  }

  rows
}

view InsightRow(puzzle_id: Str, insight: Insight, listed: [Insight], on.edit) {
  live decision = calls.deciding_on(insight)
  live title = insight.details.title

  fn remove() {
    detail = "Any of its hints that you've released stay with their solvers."
    if await dialog.confirm(
      "Remove “{@title}”?",
      detail: detail,
      accept: "Remove",
      is_destructive: true,
    ) {
      await Server.insights.remove(puzzle_id, @decision.seen)
    }
  }

  <InsightText insight={insight} listed={listed}>
    <button class="ghost icon" aria-label="Edit {@title}" on.click={on.edit()}>
      <Icon name={icons.pencil}/>
    </button>
    <button class="ghost icon" aria-label="Remove {@title}" on.click={await remove()}>
      <Icon name={icons.trash_2}/>
    </button>
  </InsightText>
}

// Its children are the buttons.
view InsightText(insight: Insight, listed: [Insight], children: view() = view() {}) {
  <div class="insight">
    <div>
      <h3>{insight.details.title}</h3>
      <p class="muted needs">{describe_needs(insight, listed)}</p>
    </div>
    children()
    <dl>
      <HintRow strength={:nudge} text={insight.details.hints.nudge}/>
      <HintRow strength={:clue} text={insight.details.hints.clue}/>
      <HintRow strength={:giveaway} text={insight.details.hints.giveaway}/>
    </dl>
  </div>
}

view HintRow(strength: Strength, text: Str) {
  <dt><StrengthBadge strength={strength}/></dt>
  <dd class="written">{text}</dd>
}

fn describe_needs(insight: Insight, listed: [Insight]) -> Text {
  earlier = listed.filter(it => insight.details.needs.has(it.id))
  if earlier.is_empty() { return "A place to start" }
  "After {locale.list(earlier.map(it => "“{it.details.title}”"))}"
}
