// The chart of the flow, with its controls.
import icons { Icon }
import widgets/tabs
import ../chart/plot { Plot }
import ../state/focus
import ../state/project
import ../text/wording
import ./layers { Bands, Gaps, Lanes, Onsets, Stack, TimeAxis, WateringBands }
import ./selection_bar { SelectionBar }
import ./surface { Surface }

table Layout | label: Str {
  stacked    | "Stacked"
  apart      | "Taken apart"
}

pub view FlowChart() {
  var layout = Layout.stacked
  live drawn = Plot(project.ledger, focus.window)

  <section class="card" id="flow" aria-label="Flow">
    <header class="row">
      <hgroup><h2>{wording.period(focus.window)}</h2><p>{@drawn.scale.label}</p></hgroup>
      <tabs.Tabs
        id="layout"
        aria-label="Layout"
        items={Layout.all}
        selected={@layout}
        on.select={@layout = value}
      >
        view label(choice) { {choice.label} }
      </tabs.Tabs>
      <ZoomButtons/>
    </header>
    <tabs.Panel id="layout">
      <Surface>
        <Bands window={focus.window}/>
        <WateringBands window={focus.window}/>
        if @layout == :stacked {
          <Stack drawn={@drawn}/><Onsets window={focus.window}/>
        } else {
          <Lanes drawn={@drawn}/>
        }
        <Gaps window={focus.window}/>
      </Surface>
      <TimeAxis window={focus.window}/>
    </tabs.Panel>
    <SelectionBar/>
  </section>
}

view ZoomButtons() {
  <div class="row zoom">
    <Tool
      label="Earlier"
      disabled={focus.window.start == project.season.start}
      on.click={focus.pan(-1.0)}
    >
      <Icon name={icons.chevron_left}/>
    </Tool>
    <Tool label="Later" disabled={focus.window.end == project.season.end} on.click={focus.pan(1.0)}>
      <Icon name={icons.chevron_right}/>
    </Tool>
    <Tool label="Zoom in" disabled={not focus.can_zoom_in} on.click={focus.zoom(3.0, 0.5)}>
      <Icon name={icons.zoom_in}/>
    </Tool>
    <Tool label="Zoom out" disabled={not focus.can_zoom_out} on.click={focus.zoom(1.0 / 3.0, 0.5)}>
      <Icon name={icons.zoom_out}/>
    </Tool>
    <button
      class="small"
      disabled={not focus.can_zoom_out}
      on.click={
        focus.select(none)
        focus.show(project.season)
      }
    >
      "Whole season"
    </button>
  </div>
}

view Tool(label: Str, children: view(), ...button) {
  <button class="ghost icon" aria-label={label} data-tip={label} ...>children()</button>
}
