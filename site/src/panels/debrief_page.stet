// A finished gauging's debrief: the true river, the verdict, and where the error came from.
import ../picture/currents { Legend }
import ../picture/scene { UncoveredScene }
import ../rules/debrief { Debrief }
import ../rules/entry { Entry }
import ../rules/gauging { Gauging }
import ./causes { CauseChart, Causes }
import ./standing { SignedOff }
import ./tries { LastTry }
import ./verdict { Verdict }

// While it's hidden, it still remembers which cause she chose.
pub view DebriefPage(
  gauging: Gauging,
  entry: read Entry?,
  is_hidden: Bool = false,
  children: view(),
) {
  live findings = Debrief(gauging)
  var cause = @findings.largest_cause()

  if is_hidden { return }

  <div class="stage">
    <UncoveredScene gauging={gauging}/>
    <Legend/>
    <CauseChart river={gauging.river} debrief={@findings} cause={@cause}/>
  </div>
  <div class="findings">
    <Verdict debrief={@findings}>
      if entry is some(own) {
        <LastTry entry={own}/>
        <SignedOff entry={own}/>
      }
    </Verdict>
    <Causes gauging={gauging} debrief={@findings} cause={edit @cause}/>
    children()
  </div>
}
