// The method in brief. It's shown on arrival, and is a click away after that.
import icons { Icon }
import widgets/dialog
import widgets/shortcuts
import ../keys
import ../rules/meter { millimeters_per_turn }
import ../rules/reach { Reach, scatter_percent }
import ../rules/sign_off { stars_to_sign_off }

pub view FieldGuide() {
  <div class="guide-notes">
    <div>
      <h3><Icon name={icons.ruler}/>"Place your stations"</h3>
      <p>
        "Each one speaks for the water halfway to its neighbors, so crowd them where it's deep and fast. "
        "Leave no wide gap, where over a sixth of the water's width has no count. "
        "A sounding costs a little time and no count, but doesn't end a gap. "
        "If a station went wrong, go to it and delete it. You can sound and count there afresh, "
        "but the counts and time that you spent stay spent."
      </p>
    </div>
    <div>
      <h3><Icon name={icons.timer}/>"Count the turns"</h3>
      <p>
        "The cups turn once for every {millimeters_per_turn / 10} cm of water. A long count evens out the surges, "
        "but rain is coming. The clock only runs while you wade and measure. "
        "A station's counts at several heights are averaged, with double weight for 0.6. "
        "So over weed, count at only 0.2 and 0.8."
      </p>
    </div>
    <div>
      <h3><Icon name={icons.undo_2}/>"Mind the eddies"</h3>
      <p>
        <span class="with-motion">"Behind a rock the foam drifts the wrong way. "</span>
        <span class="without-motion">
          "The arrows on the water are longer where it's faster, and behind a rock they point upstream. "
        </span>
        "There the meter's vane swings around, and the notebook subtracts that strip."
      </p>
    </div>
    <div>
      <h3><Icon name={icons.star}/>"Earn three stars"</h3>
      <p>
        "Get within 5% of the true flow, and leave no strip flagged and no wide gap. For the third, "
        "also keep each cause of error within 2%, and the scatter within {scatter_percent(:run)}%, or "
        "{scatter_percent(:storm)}% on {Reach.storm.title}. The scatter adds up the sizes of your strips' "
        "short-count errors, so they can't cancel."
      </p>
    </div>
    <div>
      <h3><Icon name={icons.notebook_text}/>"Gauge it blind"</h3>
      <p>
        "Your logbook gets an entry for each gauging that you finish, or abandon after a sounding. "
        "A try is blind if that river has no entry yet, and after that it's a repeat."
      </p>
    </div>
    <div>
      <h3><Icon name={icons.badge_check}/>"Get signed off"</h3>
      <p>
        "You're signed off on a kind of river, for good, once three blind tries in a row on it earn at least "
        "{stars_to_sign_off} stars between them. An abandoned one counts as no stars. Repeats and other kinds "
        "neither help nor break the run."
      </p>
    </div>
  </div>
}

pub view FieldGuideDialog(on.close) {
  <dialog.Dialog class="help" aria-label="Field guide" on.close={on.close()}>
    // The focus would otherwise start at the button, and scroll the first notes out of sight.
    <h2 tabindex="-1" autofocus>"Field guide"</h2>
    <FieldGuide/>
    <shortcuts.Sheet commands={keys.commands} class="wide-only"/>
    <footer><button on.click={on.close()}>"Back to the river"</button></footer>
  </dialog.Dialog>
}
