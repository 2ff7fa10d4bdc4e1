import icons { Icon }
import widgets/dialog
import ./archive
import ./headset
import ./keys
import ./outing
import ./panels/briefing { Briefing }
import ./panels/controls { Controls }
import ./panels/debrief_page { DebriefPage }
import ./panels/field_guide { FieldGuide, FieldGuideDialog }
import ./panels/logbook_page { LogbookPage }
import ./panels/notebook_page { NotebookPage }
import ./panels/old_entry { OldEntry }
import ./panels/river_chooser { RiverChooser }
import ./panels/shares { Shares }
import ./panels/tries { TryBadge }
import ./picture/scene { Scene }
import ./pointer
import ./rules/channels { RiverNumber }
import ./rules/reach { Reach }
import ./screen
import ./travel

// Nothing can be entered, or called blind, until the logbook has been read.
view Page() {
  if archive.is_loading { return }

  <div class="page" on.keydown={keys.press(event)} on.mount={pointer.listen()}>
    <Masthead/>
    <main>
      if outing.phase == :finished { <Debriefing/> }
      match screen.showing {
        :river => {
          if outing.phase != :finished { <Fieldwork/> }
          if outing.phase == :arriving {
            <FieldGuide/>
          } else {
            <NotebookPage gauging={outing.gauging} has_links={true}/>
          }
        }
        :logbook(from_entry) => <LogbookPage from_entry={from_entry}/>
        :entry(number) => {
          for entry in archive.logbook.entries if entry.number == number {
            <OldEntry entry={entry}/>
          }
        }
      }
    </main>
    <dialog.ConfirmDialog/>
  </div>
}

view Masthead() {
  var is_choosing = false
  var is_reading_guide = false

  <header class="masthead">
    <h1><Icon name={icons.waves}/>"Wading a Stream Gauging"</h1>
    if screen.showing == :river {
      <p class="site">"{outing.reach.title} · No. {outing.number}"</p>
      <TryBadge is_blind={archive.is_present_try_blind}/>
    }
    <div class="tools">
      <button class="ghost" aria-pressed={headset.is_on} on.click={headset.toggle()}>
        <Icon name={if headset.is_on { icons.volume_2 } else { icons.volume_x }}/>"Clicks"
      </button>
      <button class="ghost" on.click={@is_reading_guide = true}>
        <Icon name={icons.book_open}/>"Field guide"
      </button>
      <button id="open-logbook" class="ghost" on.click={screen.show_logbook()}>
        <Icon name={icons.notebook_text}/>"Logbook"
      </button>
      <button class="ghost" on.click={@is_choosing = true}>
        <Icon name={icons.map}/>"Choose a river"
      </button>
    </div>
  </header>
  if @is_reading_guide { <FieldGuideDialog on.close={@is_reading_guide = false}/> }
  if @is_choosing { <RiverChooser on.close={@is_choosing = false}/> }
}

view Fieldwork() {
  <div id="stage" class="stage">
    <Scene/>
    if outing.phase == :wading { <Shares/> }
  </div>
  if outing.phase == :wading { <Controls/> } else { <Briefing/> }
}

view Debriefing() {
  <DebriefPage
    gauging={outing.gauging}
    entry={archive.present_entry}
    is_hidden={screen.showing != :river}
  >
    <div class="onward">
      <button on.click={go_on(outing.reach, outing.number)}>"Gauge it again"</button>
      <button class="primary" on.click={go_on(outing.reach.next(), none)}>
        "On to {outing.reach.next().title}"
      </button>
    </div>
  </DebriefPage>
}

fn go_on(reach: Reach, number: RiverNumber?) {
  travel.set_out(reach, number)
  Window.focus("stretch")
}
