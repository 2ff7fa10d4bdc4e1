import icons { Icon }
import widgets/dialog
import ./outing
import ./panels/briefing { Briefing }
import ./panels/causes { CauseChart, Causes }
import ./panels/controls { Controls }
import ./panels/notebook_page { NotebookPage }
import ./panels/shares { Shares }
import ./panels/verdict { Verdict }
import ./picture/currents { Legend }
import ./picture/scene { Scene }
import ./rules/debrief { Debrief }

view Page() {
  <div class="page">
    <header class="masthead">
      <h1><Icon name={icons.waves}/>"Wading a Stream Gauging"</h1>
      <p class="site">"{outing.reach.title} · No. {outing.number}"</p>
    </header>
    <main>
      if outing.phase == :finished { <Debriefing/> } else { <Fieldwork/> }
      if outing.phase != :arriving { <NotebookPage/> }
    </main>
    <dialog.ConfirmDialog/>
  </div>
}

view Fieldwork() {
  <div id="stage" class="stage">
    <Scene/>
    if outing.phase == :wading { <Shares/> }
  </div>
  if outing.phase == :wading { <Controls/> } else { <Briefing/> }
}

view Debriefing() {
  live findings = Debrief(outing.gauging)
  var cause = @findings.largest_cause()

  <div class="stage">
    <Scene/>
    <Legend/>
    <CauseChart debrief={@findings} cause={@cause}/>
  </div>
  <div class="findings">
    <Verdict debrief={@findings}/>
    <Causes debrief={@findings} cause={edit @cause}/>
  </div>
}
