import icons { Icon }
import widgets/dialog
import ./outing
import ./panels/briefing { Briefing }
import ./panels/causes { CauseChart, Causes }
import ./panels/controls { Controls }
import ./panels/notebook_page { NotebookPage }
import ./panels/river_chooser { RiverChooser }
import ./panels/shares { Shares }
import ./panels/verdict { Verdict }
import ./picture/currents { Legend }
import ./picture/scene { Scene }
import ./rules/channels { RiverNumber }
import ./rules/debrief { Debrief }
import ./rules/reach { Reach }

view Page() {
  var is_choosing = false

  <div class="page">
    <header class="masthead">
      <h1><Icon name={icons.waves}/>"Wading a Stream Gauging"</h1>
      <p class="site">"{outing.reach.title} · No. {outing.number}"</p>
      <button class="ghost" on.click={@is_choosing = true}>
        <Icon name={icons.map}/>"Choose a river"
      </button>
    </header>
    <main>
      if outing.phase == :finished { <Debriefing/> } else { <Fieldwork/> }
      if outing.phase != :arriving { <NotebookPage/> }
    </main>
    if @is_choosing { <RiverChooser on.close={@is_choosing = false}/> }
    <dialog.ConfirmDialog/>
  </div>
}

view Fieldwork() {
  <div id="stage" class="stage">
    <Scene/>
    if outing.phase == :wading { <Shares/> }
  </div>
  if outing.phase == :wading { <Controls/> } else { <Briefing/> }
}

view Debriefing() {
  live findings = Debrief(outing.gauging)
  var cause = @findings.largest_cause()

  <div class="stage">
    <Scene/>
    <Legend/>
    <CauseChart debrief={@findings} cause={@cause}/>
  </div>
  <div class="findings">
    <Verdict debrief={@findings}/>
    <Causes debrief={@findings} cause={edit @cause}/>
    <div class="onward">
      <button on.click={set_out(outing.reach, outing.number)}>"Gauge it again"</button>
      <button class="primary" on.click={set_out(outing.reach.next(), outing.another_number())}>
        "On to {outing.reach.next().title}"
      </button>
    </div>
  </div>
}

fn set_out(reach: Reach, number: RiverNumber) {
  outing.visit(reach, number)
  Window.focus("stretch")
}
