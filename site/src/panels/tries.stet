// Whether a gauging is blind or a repeat, and how a repeat went the last time.
import ../archive
import ../figures { printed_outcome, stars }
import ../rules/entry { Entry }

pub view TryBadge(is_blind: Bool) {
  <span id="try" class="badge" class.primary={is_blind} class.warning={not is_blind}>
    if is_blind { "Blind" } else { "Repeat" }
  </span>
}

pub view LastTry(entry: Entry) {
  last = archive.logbook.last_try(entry) else return
  outcome = printed_outcome(last) else return

  <p id="last-try" class="aside">
    <b>"Last time here"</b>
    ", in entry {last.number}: error {outcome.error}, scatter {outcome.scatter}, {stars(outcome.stars)}."
  </p>
}
