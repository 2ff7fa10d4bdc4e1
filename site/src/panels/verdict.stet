// How the gauging turned out.
import icons { Icon }
import ../figures { cubic_meters, percent, signed_percent }
import ../rules/debrief { Debrief, Goal }

table headline(stars: Int) -> Str {
  3    => "One for the record"
  2    => "A sound gauging"
  1    => "A rough figure"
  else => "The river won this one"
}

pub view Verdict(debrief: Debrief, children: view()) {
  <section id="verdict" class="paper panel" aria-label="Result" tabindex="-1">
    <h2>{headline(debrief.stars())} <Stars count={debrief.stars()}/></h2>
    <dl class="limits">
      <div><dt>"m³/s reported"</dt><dd>{cubic_meters(debrief.reported)}</dd></div>
      <div><dt>"m³/s true flow"</dt><dd>{cubic_meters(debrief.truth.flow)}</dd></div>
      <div><dt>"error"</dt><dd>{signed_percent(debrief.miss(), debrief.truth.flow)}</dd></div>
    </dl>
    <ul class="goals">
      for goal in Goal.all {
        is_met = debrief.meets(goal)
        <li class.met={is_met}>
          <Icon name={if is_met { icons.check } else { icons.x }}/>
          <span class="sr-only">
            if is_met { "Met: " } else { "Missed: " }
          </span>
          {goal.label}
        </li>
      }
    </ul>
    <Scatter debrief={debrief}/>
    children()
  </section>
}

view Scatter(debrief: Debrief) {
  <div>
    <p id="scatter" class.flagged={debrief.is_scattered()}>
      <b>"Scatter {percent(debrief.scatter())}"</b>
      ", against a limit of {debrief.permitted_scatter_percent}%."
      if debrief.lost_star_to_scatter() {
        " That cost you the third star."
      } else if debrief.is_scattered() {
        " That's too much for a third star."
      }
    </p>
    <small class="muted">
      "It adds up the sizes of your strips' short-count errors, which longer counts even out."
    </small>
  </div>
}

pub view Stars(count: Int) {
  <span class="stars" role="img" aria-label="{count} of {Goal.all.size} stars">
    for star in 0..Goal.all.size {
      <span class.earned={star < count}><Icon name={icons.star}/></span>
    }
  </span>
}
