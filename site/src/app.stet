import icons { Icon }
import ./outing
import ./panels/briefing { Briefing }
import ./panels/controls { Controls }
import ./panels/notebook_page { NotebookPage }
import ./panels/shares { Shares }
import ./picture/scene { Scene }

view Page() {
  <div class="page">
    <header class="masthead">
      <h1><Icon name={icons.waves}/>"Wading a Stream Gauging"</h1>
      <p class="site">"{outing.reach.title} · No. {outing.number}"</p>
    </header>
    <main>
      <div id="stage" class="stage">
        <Scene/>
        if outing.phase == :wading { <Shares/> }
      </div>
      if outing.phase == :arriving { <Briefing/> } else { <Controls/> }
      if outing.phase != :arriving { <NotebookPage/> }
    </main>
  </div>
}
