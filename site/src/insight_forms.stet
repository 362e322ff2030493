// The dialogs that add an insight and edit one.
import editing { Draft }
import text_search
import widgets/combobox
import ../../share/strength { Strength }
import ../../src/insight_map { Details, Insight }
import ../../src/insights
import ./form_dialog { FormDialog }
import ./layout { Field }
import ./strength_badge { StrengthBadge }

pub view NewInsight(puzzle_id: Str, listed: [Insight], on.close) {
  var draft = Draft<Details>.blank()

  <FormDialog
    form_id="insight"
    class="insight-dialog"
    aria-label="A new insight"
    on.close={on.close()}
  >
    <form
      id="insight"
      edits={edit @draft}
      key={puzzle_id}
      on.submit={
        drop_removed_needs(edit @draft, listed)
        await Server.insights.add(puzzle_id, form)
        on.close()
      }
    >
      <h2>"A new insight"</h2>
      <InsightFields details={edit @draft} others={listed} on.cancel={on.close()}/>
    </form>
  </FormDialog>
}

pub view EditInsight(puzzle_id: Str, insight: Insight, listed: [Insight], on.close) {
  var draft = Draft.of(insight.details)
  live others = listed.filter(it => it.id != insight.id)

  <FormDialog
    form_id="insight"
    class="insight-dialog"
    aria-label="Edit the insight"
    on.close={on.close()}
  >
    <form
      id="insight"
      edits={edit @draft}
      key={insight.id}
      on.submit={
        drop_removed_needs(edit @draft, @others)
        await Server.insights.change(puzzle_id, insight.id, form)
        on.close()
      }
    >
      <h2>"Edit the insight"</h2>
      <InsightFields details={edit @draft} others={@others} on.cancel={on.close()}/>
    </form>
  </FormDialog>
}

// An insight that's removed in another tab leaves the field, but not the draft. Call this only at
// Save, since any sooner it could overwrite that tab's own change to the dependencies.
fn drop_removed_needs(edit details: Draft<Details>, others: [Insight]) {
  details.needs.retain(need => others.any(it => it.id == need.value()))
}

view InsightFields(edit details: Draft<Details>, others: [Insight], on.cancel) {
  <Field label="What they have to realize" value={edit @details.title} required autocomplete="off"/>
  if not others.is_empty() {
    <NeedsField
      needs={@details.needs.value() else []}
      others={others}
      on.change={@details.needs.set(value)}
    />
  }
  <HintField strength={:nudge} value={edit @details.hints.nudge}/>
  <HintField strength={:clue} value={edit @details.hints.clue}/>
  <HintField strength={:giveaway} value={edit @details.hints.giveaway}/>
  <footer>
    <button type="button" on.click={on.cancel()}>"Cancel"</button>
    <button class="primary">"Save"</button>
  </footer>
}

view NeedsField(needs: [Int], others: [Insight], on.change: List<Int>) {
  var search = ""

  <div class="stack needs-field">
    <label for="needs">"Depends on"</label>
    <combobox.MultiSelect
      id="needs"
      placeholder="Choose any earlier insights"
      chosen={others.filter(it => needs.has(it.id)).map(as_option)}
      options={others.filter(it => text_search.contains(it.details.title, @search)).map(as_option)}
      on.search={@search = value}
      on.change={on.change(value.filter_map(option => option.value.to_int()))}
    />
  </div>
}

fn as_option(insight: Insight) -> combobox.Option {
  combobox.Option { value: "{insight.id}", label: insight.details.title }
}

view HintField(strength: Strength, ...textarea) {
  <div>
    <label>
      <span class="row"><StrengthBadge strength={strength}/><small>{strength.advice}</small></span>
      <textarea aria-label={strength.label} required ...></textarea>
    </label>
  </div>
}
