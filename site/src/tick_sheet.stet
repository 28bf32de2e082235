// Every property and cover by name, for ticking without the map.
import widgets/dialog
import ./answer
import ./blockage { Flow }
import ./job
import ./keys
import ./survey { Street, sites }
import ./town
import ./words

pub view TickSheet(on.close) {
  <dialog.Sheet
    side={:right}
    aria-label="Tick sheet"
    class="tick-sheet"
    on.close={on.close()}
    on.keydown={keys.press_in_a_dialog(event)}
  >
    <header>
      <p role="status">
        match answer.verdict {
          :no_backups => "Nothing is backing up yet."
          :narrowed(
            _
          ) => "{answer.suspect_metres} m suspect, {answer.shortlisted.size.with_noun("cover", "covers")} listed"
          :in_conflict(_) => <span class="danger">"These reports conflict."</span>
        }
      </p>
      <button class="primary" on.click={on.close()}>"Done"</button>
    </header>
    <h2>"Properties backing up"</h2>
    for street in Street.all {
      here = town.properties.filter(point => sites[point].street == street)
      if here.is_empty() { continue }
      <div class="street">
        <span>{street.label}</span>
        <div class="ticks">
          for point in here {
            <Tick point={point} flow={:backing_up} text={sites[point].sign}/>
          }
        </div>
      </div>
    }
    for flow in [Flow.running_freely, :backing_up] {
      <h2>"Covers {words.flow(flow)}"</h2>
      <div class="ticks">
        for cover in town.covers key cover.point {
          <Tick point={cover.point} flow={flow} text={town.name(cover.point)}/>
        }
      </div>
    }
  </dialog.Sheet>
}

view Tick(point: Size, flow: Flow, text: Str) {
  <button
    class="flow-button"
    data-flow={flow.name}
    aria-label="{town.name(point)} {words.flow(flow)}"
    aria-pressed={job.flow_at(point) == flow}
    on.click={job.toggle(point, flow)}
  >
    {text}
  </button>
}
