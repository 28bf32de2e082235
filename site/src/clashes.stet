// Names the reports that are in conflict, and says why they can't all be true.
import ./answer
import ./blockage { Report }
import ./conflict { has_a_jet }
import ./guarded_button { GuardedButton }
import ./job
import ./town
import ./words

const why_a_jet_misses =
  "The hose may have taken another branch, or passed through a soft blockage."

pub view Clashes(clashes: List<List<Report>>) {
  for i, clash in clashes key i {
    others = answer.stand_ins(clash)
    <div class="clash">
      <p>{words.why_they_clash(clash)}</p>
      if has_a_jet(clash) { <p>{why_a_jet_misses}</p> }
      <ul>
        for report in clash key report { <Disputed report={report}/> }
      </ul>
      if not others.is_empty() {
        <p class="hint">"In conflict in the same way: {names(others)}."</p>
      }
    </div>
  }
  if not answer.also_in_conflict.is_empty() {
    <p class="hint also">"Also in conflict: {names(answer.also_in_conflict)}."</p>
    if has_a_jet(answer.also_in_conflict) and not clashes.any(clash => has_a_jet(clash)) {
      <p class="hint">{why_a_jet_misses}</p>
    }
  }
  <p class="hint">"Check these again. If they all hold, there's more than one fault."</p>
}

fn names(reports: [Report]) -> Text { reports.map(words.name).join(", ") }

view Disputed(report: Report) {
  name = town.name(report.point)

  <li data-flow={report.flow()?.name else "jetted"}>
    <div>
      <b>{name}</b>
      " {words.finding(report)}"
      if answer.settles_it(report) { <small>"Without this one, the rest agree."</small> }
    </div>
    <GuardedButton
      class="small"
      aria-label="Take back {words.name(report)}"
      on.press={job.take_back(report)}
    >
      "Take back"
    </GuardedButton>
  </li>
}
