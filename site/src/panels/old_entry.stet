// An entry that she has opened from the logbook.
import icons { Icon }
import locale
import ../archive
import ../figures { minutes }
import ../rules/entry { Entry }
import ../screen
import ./debrief_page { DebriefPage }
import ./notebook_page { NotebookPage }
import ./tries { TryBadge }

pub view OldEntry(entry: Entry) {
  live gauging = entry.gauging()

  <section id="old-entry" class="panel old-entry" aria-label="Old entry" tabindex="-1">
    <div>
      <h2>
        <Icon name={icons.history}/>
        "Old entry {entry.number}: {entry.reach.title} No. {entry.river_number}"
      </h2>
      <p>
        <TryBadge is_blind={archive.logbook.is_blind(entry)}/>
        " {if entry.outcome is none { "Abandoned" } else { "Finished" }} on {locale.date(entry.date)}, "
        "after {entry.counts.with_noun("count", "counts")} and {minutes(entry.seconds)} of work. "
        "Your present gauging is as you left it."
      </p>
    </div>
    <div class="onward">
      <button on.click={screen.show_logbook()}>"Back to the logbook"</button>
      <button class="primary" on.click={screen.show_river()}>"Back to your gauging"</button>
    </div>
  </section>
  if entry.outcome is not none { <DebriefPage gauging={@gauging} entry={entry}/> }
  <NotebookPage gauging={@gauging} has_links={false}/>
}
