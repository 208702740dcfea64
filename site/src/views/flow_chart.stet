// The chart of the flow, with its controls.
import widgets/tabs
import ../chart/plot { Plot }
import ../state/project
import ./layers { Bands, Lanes, Stack, TimeAxis }

table Layout | label: Str {
  stacked    | "Stacked"
  apart      | "Taken apart"
}

pub view FlowChart() {
  var layout = Layout.stacked
  live drawn = Plot(project.ledger, project.season)

  <section class="card" id="flow" aria-label="Flow">
    <header class="row">
      <h2>{@drawn.scale.label}</h2>
      <tabs.Tabs
        id="layout"
        aria-label="Layout"
        items={Layout.all}
        selected={@layout}
        on.select={@layout = value}
      >
        view label(choice) { {choice.label} }
      </tabs.Tabs>
    </header>
    <tabs.Panel id="layout">
      <div class="plot">
        <Bands window={project.season}/>
        if @layout == :stacked { <Stack drawn={@drawn}/> } else { <Lanes drawn={@drawn}/> }
      </div>
      <TimeAxis window={project.season}/>
    </tabs.Panel>
  </section>
}
