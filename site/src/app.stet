import icons { Icon }
import ./state/project
import ./views/breakdown { Breakdown }
import ./views/flow_chart { FlowChart }
import ./views/welcome { Welcome }

view Page() {
  <div class="app">
    <header class="top row">
      <span class="wordmark"><Icon name={icons.droplets}/>"Water Meter Leak Finder"</span>
    </header>
    if project.source == :nothing { <Welcome/> } else { <Workspace/> }
  </div>
}

view Workspace() {
  <main class="workspace">
    <div class="stack"><FlowChart/></div>
    <div class="stack"><Breakdown/></div>
  </main>
}
