// How near she is to being signed off.
import icons { Icon }
import ../archive
import ../figures { stars }
import ../rules/entry { Entry }
import ../rules/reach { Reach }
import ../rules/sign_off { SignOff, blind_tries, earned_by }

fn earners(earned: SignOff) -> Text {
  "entries {earned.first.number}, {earned.second.number} and {earned.third.number}"
}

pub view Standing(reach: Reach) {
  live earned = sign_off.sign_off(archive.logbook, reach)
  live tries = blind_tries(archive.logbook, reach).map(entry => stars(entry.stars()))

  <span class="standing" class.signed={@earned is not none}>
    if @earned is some(earned) {
      <Icon name={icons.badge_check}/>"Signed off, by {earners(earned)}"
    } else {
      match @tries[max(@tries.size - 2, 0)..] {
        [before, last] => "Last blind tries: {before}, then {last}"
        [last] => "Last blind try: {last}"
        else => "No blind tries yet"
      }
    }
  </span>
}

pub view Standings() {
  <dl class="standings">
    for reach in Reach.all {
      <div><dt>{reach.title}</dt><dd><Standing reach={reach}/></dd></div>
    }
  </dl>
}

pub view SignedOff(entry: Entry) {
  earned = earned_by(archive.logbook, entry) else return

  <p id="signed-off" class="alert success">
    <Icon name={icons.badge_check}/>
    "You're signed off on {entry.reach.title}, by {earners(earned)}."
  </p>
}
