// The dialog in which the trainee picks her next river.
import icons { Icon }
import widgets/dialog
import ../outing
import ../records
import ../rules/channels { RiverNumber }
import ../rules/reach { Reach, briefing }
import ../screen
import ../travel
import ./standing { Standing }
import ./verdict { Stars }

pub view RiverChooser(on.close) {
  var chosen = outing.reach
  var number: RiverNumber? = none

  fn go() {
    travel.set_out(@chosen, @number)
    if screen.showing != :river { screen.show_river() }
    on.close()
  }

  <dialog.Dialog class="chooser" aria-label="Choose a river" on.close={on.close()}>
    <form on.submit={go()}>
      <h2>"Choose a river"</h2>
      if outing.gauging.is_under_way() {
        <p class="alert warning">
          <Icon name={icons.triangle_alert}/>
          "Going there abandons this gauging. It goes in your logbook as abandoned, with no stars."
        </p>
      }
      <div class="choices">
        <div class="reaches" role="radiogroup" aria-label="Kind of river">
          for reach in Reach.all {
            <label class="reach">
              <input
                type="radio"
                name="reach"
                aria-label={reach.title}
                checked={reach == @chosen}
                on.change={@chosen = reach}
              />
              <b>{reach.title}</b>
              <Stars count={records.best_stars(reach)}/>
              <small>{briefing(reach)}</small>
              <Standing reach={reach}/>
            </label>
          }
        </div>
        <label>
          "River number"
          <input
            aria-label="River number"
            inputmode="numeric"
            placeholder="Any"
            value={edit @number}
          />
          <small>
            "Leave it blank for a river that's new to you. A friend who picks the same kind and number gets the same river."
          </small>
        </label>
      </div>
      <footer>
        <button type="button" on.click={on.close()}>"Stay here"</button>
        <button class="primary">"Go there"</button>
      </footer>
    </form>
  </dialog.Dialog>
}
