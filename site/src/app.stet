import icons { Icon }
import widgets/dialog
import ./outing
import ./panels/briefing { Briefing }
import ./panels/controls { Controls }
import ./panels/notebook_page { NotebookPage }
import ./panels/shares { Shares }
import ./picture/currents { Legend }
import ./picture/scene { Scene }

view Page() {
  <div class="page">
    <header class="masthead">
      <h1><Icon name={icons.waves}/>"Wading a Stream Gauging"</h1>
      <p class="site">"{outing.reach.title} · No. {outing.number}"</p>
    </header>
    <main>
      <div id="stage" class="stage">
        <Scene/>
        if outing.phase == :wading { <Shares/> }
        if outing.phase == :finished { <Legend/> }
      </div>
      if outing.phase == :arriving { <Briefing/> }
      if outing.phase == :wading { <Controls/> }
      if outing.phase != :arriving { <NotebookPage/> }
    </main>
    <dialog.ConfirmDialog/>
  </div>
}
