// The reports in the order that they came, with how much suspect pipe each one left.
import icons { Icon }
import ./blockage { Report }
import ./findings
import ./guarded_button { GuardedButton }
import ./job
import ./practice
import ./town { network }
import ./words

pub view ReportLog() {
  live lengths =
    List.filled_by(job.reports.size, i => findings.metres_left(network, job.reports[..i + 1]))
  live most = @lengths.filter_map(left => left).max() else 0

  if job.reports.is_empty() { <p class="nothing">"Nothing has been ticked yet."</p> }
  <ol class="log" tabindex="-1">
    for i, report in job.reports key report {
      <Entry report={report} left={@lengths[i]} most={@most}/>
    }
  </ol>
}

view Entry(report: Report, left: Int?, most: Int) {
  name = town.name(report.point)

  <li data-flow={report.flow()?.name else "jetted"}>
    <span class="seen"><b>{name}</b>" {words.finding(report)}"</span>
    <span class="left">
      match left {
        none => "No backup yet"
        some(0) => <span class="danger">"Conflict"</span>
        some(metres) => {
          "{metres} m left"
          <i style.width="{metres * 100 / max(most, 1)}%"></i>
        }
      }
    </span>
    <GuardedButton
      class="ghost icon small"
      aria-label="Remove {words.name(report)}"
      disabled={practice.is_on}
      on.press={job.take_back(report)}
    >
      <Icon name={icons.x}/>
    </GuardedButton>
  </li>
}
