// A puzzle's desk, for its setter and its helpers.
import widgets/tabs
import ../../src/insights
import ../../src/overview
import ../../src/puzzles
import ./help_offer { StepDownButton }
import ./insight_list { Insights }
import ./layout { Shell }
import ./overview_panel { Overview }
import ./puzzle_parts { PuzzleHeader }
import ./stage_buttons { StageButtons }

table Tab  | label: Str {
  solvers  | "Solvers"
  insights | "Insights and hints"
}

view DeskScreen(id: Text, edit tab: Tab = :solvers) at "/desk/{id}" in Shell {
  live shown = await Server.puzzles.one(id)
  live listed = await Server.insights.list(id)
  live solvers = await Server.overview.solvers(id)
  live waiting = @solvers.count(it => it.waiting is not none)
  live title_prefix = if @waiting > 0 { "({@waiting}) " } else { "" }

  <title>"{@title_prefix}{@shown.wording.title}"</title>
  <PuzzleHeader shown={@shown}>
    <a class="button ghost" href="/puzzles/{id}">"Read the puzzle"</a>
    if @shown.is_mine { <StageButtons shown={@shown}/> } else { <StepDownButton puzzle_id={id}/> }
  </PuzzleHeader>
  if @shown.stage == :draft {
    <Insights shown={@shown} listed={@listed}/>
  } else {
    <tabs.Tabs
      id="desk"
      aria-label="Your desk"
      items={Tab.all}
      selected={@tab}
      on.select={@tab = value}
    >
      view label(item) { {item.label} }
    </tabs.Tabs>
    <tabs.Panel id="desk">
      match @tab {
        :solvers => <Overview shown={@shown} listed={@listed} solvers={@solvers}/>
        :insights => <Insights shown={@shown} listed={@listed}/>
      }
    </tabs.Panel>
  }
}
