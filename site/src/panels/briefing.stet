// What the trainee is told when she arrives.
import ../archive
import ../kit
import ../outing
import ../rules/reach { briefing }

pub view Briefing() {
  <section class="paper panel" aria-label="Briefing">
    <h2>"How much water is going by?"</h2>
    <p>
      "Wade across, and at each station that you choose, sound the depth and count the meter's turns. "
      "Your notebook makes each station a strip, and adds up " <b>"width × depth × speed"</b> "."
    </p>
    <p class="aside"><b>"{outing.reach.title}. "</b>{briefing(outing.reach)}</p>
    <p id="try-note" class="muted">
      if archive.is_present_try_blind {
        "This is a blind try, toward a sign-off."
      } else {
        "This is a repeat, so it can't sign you off."
      }
    </p>
    <dl class="limits">
      <div><dt>"counts of the meter"</dt><dd>"{outing.reach.counts}"</dd></div>
      <div><dt>"minutes until it rises"</dt><dd>"{outing.reach.steady_minutes}"</dd></div>
      <div><dt>"at most in one strip"</dt><dd>"{outing.reach.permitted_percent}%"</dd></div>
    </dl>
    <button
      id="stretch"
      class="primary"
      on.click={
        kit.stretch_tape()
        Window.focus("place")
      }
    >
      "Stretch the tape"
    </button>
    <small class="muted">"Or drag the reel over to the far bank yourself."</small>
  </section>
}
