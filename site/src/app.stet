import icons { Icon }
import widgets/dialog
import ./archive
import ./headset
import ./keys
import ./outing
import ./panels/briefing { Briefing }
import ./panels/causes { CauseChart, Causes }
import ./panels/controls { Controls }
import ./panels/field_guide { FieldGuide, FieldGuideDialog }
import ./panels/logbook_page { LogbookPage }
import ./panels/notebook_page { NotebookPage }
import ./panels/river_chooser { RiverChooser }
import ./panels/shares { Shares }
import ./panels/standing { SignedOff }
import ./panels/tries { LastTry, TryBadge }
import ./panels/verdict { Verdict }
import ./picture/currents { Legend }
import ./picture/scene { Scene }
import ./rules/channels { RiverNumber }
import ./rules/debrief { Debrief }
import ./rules/reach { Reach }
import ./screen

// Nothing can be entered, or called blind, until the logbook has been read.
view Page() {
  if archive.is_loading { return }

  <div class="page" on.keydown={keys.press(event)}>
    <Masthead/>
    <main>
      if outing.phase == :finished { <Debriefing/> }
      match screen.showing {
        :river => {
          if outing.phase != :finished { <Fieldwork/> }
          if outing.phase == :arriving { <FieldGuide/> } else { <NotebookPage/> }
        }
        :logbook => <LogbookPage/>
      }
    </main>
    <dialog.ConfirmDialog/>
  </div>
}

view Masthead() {
  var is_choosing = false
  var is_reading_guide = false

  <header class="masthead">
    <h1><Icon name={icons.waves}/>"Wading a Stream Gauging"</h1>
    if screen.showing == :river {
      <p class="site">"{outing.reach.title} · No. {outing.number}"</p>
      <TryBadge is_blind={outing.is_blind}/>
    }
    <div class="tools">
      <button class="ghost" aria-pressed={headset.is_on} on.click={headset.toggle()}>
        <Icon name={if headset.is_on { icons.volume_2 } else { icons.volume_x }}/>"Clicks"
      </button>
      <button class="ghost" on.click={@is_reading_guide = true}>
        <Icon name={icons.book_open}/>"Field guide"
      </button>
      <button id="open-logbook" class="ghost" on.click={screen.show_logbook()}>
        <Icon name={icons.notebook_text}/>"Logbook"
      </button>
      <button class="ghost" on.click={@is_choosing = true}>
        <Icon name={icons.map}/>"Choose a river"
      </button>
    </div>
  </header>
  if @is_reading_guide { <FieldGuideDialog on.close={@is_reading_guide = false}/> }
  if @is_choosing { <RiverChooser on.close={@is_choosing = false}/> }
}

view Fieldwork() {
  <div id="stage" class="stage">
    <Scene/>
    if outing.phase == :wading { <Shares/> }
  </div>
  if outing.phase == :wading { <Controls/> } else { <Briefing/> }
}

view Debriefing() {
  live findings = Debrief(outing.gauging)
  var cause = @findings.largest_cause()

  // The view stays while she's in the logbook, so that she comes back to the cause that she chose.
  if screen.showing != :river { return }

  <div class="stage">
    <Scene/>
    <Legend/>
    <CauseChart debrief={@findings} cause={@cause}/>
  </div>
  <div class="findings">
    <Verdict debrief={@findings}>
      if outing.entry is some(entry) {
        <LastTry entry={entry}/>
        <SignedOff entry={entry}/>
      }
    </Verdict>
    <Causes debrief={@findings} cause={edit @cause}/>
    <div class="onward">
      <button on.click={set_out(outing.reach, outing.number)}>"Gauge it again"</button>
      <button class="primary" on.click={set_out(outing.reach.next(), none)}>
        "On to {outing.reach.next().title}"
      </button>
    </div>
  </div>
}

fn set_out(reach: Reach, number: RiverNumber?) {
  outing.visit(reach, number)
  Window.focus("stretch")
}
