import icons { Icon }
import widgets/dialog
import widgets/toasts
import widgets/tooltips
import ./state/project
import ./views/breakdown { Breakdown }
import ./views/findings { Findings }
import ./views/fixture_list { FixtureList }
import ./views/flow_chart { FlowChart }
import ./views/house_dialog { HouseDialog }
import ./views/readings_dialog { ReadingsDialog }
import ./views/season_map { SeasonMap }
import ./views/welcome { Welcome }

type Form = readings | house

var open_form: Form? = none

view Page() {
  <div class="app">
    <TopBar/>
    if project.is_open { <Workspace/> } else { <Welcome on.start={@open_form = :readings}/> }
    if @open_form == :readings { <ReadingsDialog on.close={@open_form = none}/> }
    if @open_form == :house {
      <HouseDialog key={project.source} on.close={@open_form = none}/>
    }
    <dialog.ConfirmDialog/>
    <toasts.ToastList/>
    <tooltips.Tooltips/>
  </div>
}

view TopBar() {
  <header class="top row">
    <span class="wordmark"><Icon name={icons.droplets}/>"Water Meter Leak Finder"</span>
    if project.is_open {
      <div class="row end">
        if project.has_own_readings {
          <div class="segmented" role="group" aria-label="Readings shown">
            <button aria-pressed={project.source == :own} on.click={project.open(:own)}>
              "My readings"
            </button>
            <button aria-pressed={project.source == :sample} on.click={project.open(:sample)}>
              "Sample"
            </button>
          </div>
        } else {
          <span class="badge">"Sample season"</span>
        }
        <button on.click={@open_form = :house}><Icon name={icons.house}/>"House and price"</button>
        <button on.click={@open_form = :readings}>
          <Icon name={icons.clipboard_paste}/>"Paste readings"
        </button>
      </div>
    }
  </header>
}

view Workspace() {
  <main class="workspace">
    <Findings/>
    <div class="stack"><FlowChart/><SeasonMap/></div>
    <div class="stack"><FixtureList on.schedule={@open_form = :house}/><Breakdown/></div>
  </main>
}
