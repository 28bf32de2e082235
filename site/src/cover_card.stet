// The card for the cover that's chosen, where the crew records what it found underneath.
import icons { Icon }
import ./answer
import ./blockage { Flow }
import ./each_way { EachWay }
import ./job
import ./keys
import ./paid_out { MetNothing, Refusal }
import ./practice
import ./practice_parts { DrillButtons }
import ./shortlist { Cover }
import ./town
import ./words

pub view CoverCard(cover: Cover) {
  name = town.name(cover.point)

  <section class="cover-card" aria-label="Cover {name}">
    <h2>{name}</h2>
    <div class="about">
      <p>{words.access(cover)}</p>
      if answer.verdict is :narrowed(_) { <p class="reach">{reach_from(cover)}</p> }
    </div>
    if practice.is_on {
      <DrillButtons cover={cover.point}/>
    } else {
      <div class="flows">
        <FlowButton point={cover.point} flow={:running_freely}/>
        <FlowButton point={cover.point} flow={:backing_up}/>
      </div>
      <JetFields cover={cover.point} key={cover.point}/>
    }
    <button class="ghost icon" aria-label="Close {name}" on.click={job.choose(none)}>
      <Icon name={icons.x}/>
    </button>
  </section>
}

fn reach_from(cover: Cover) -> Text {
  listed = answer.chosen_reach else return "A {job.hose} m hose reaches no suspect pipe from here."
  reached =
    "Reaches {listed.metres} of {answer.suspect_metres} m, with {listed.longest_run()} m of hose."
  if answer.is_listed_for_being_up(cover.point) {
    return "{reached} It's already up, so it stays on the shortlist."
  }

  if answer.is_shortlisted(cover.point) { reached } else { "{reached} Your filters rule it out." }
}

view FlowButton(point: Size, flow: Flow) {
  <button
    class="flow-button"
    data-flow={flow.name}
    aria-pressed={job.flow_at(point) == flow}
    on.click={job.toggle(point, flow)}
  >
    if flow == :backing_up { "Backing up" } else { "Running freely" }
  </button>
}

view JetFields(cover: Size) {
  // Unlike the advised cover, this one may reach no suspect. Its card has then already said so.
  is_out_of_reach = answer.chosen_reach is none

  <div class="jet">
    <EachWay cover={cover}/>
    <label for="paid-out">"Paid out"</label>
    <div class="input">
      <input
        id="paid-out"
        inputmode="numeric"
        autocomplete="off"
        disabled={is_out_of_reach}
        aria-invalid={paid_out.is_refused}
        value={paid_out.shown}
        on.input={paid_out.take_typed(value)}
        on.keydown={if paid_out.has_recorded { keys.press_in_a_finished_field(event) }}
        on.keydown.enter={paid_out.record_jet(cover, :cover)}
      />
      "m"
    </div>
    // The label tells it from the green card's, which can be on the screen too.
    <MetNothing
      cover={cover}
      card={:cover}
      aria-label="Met nothing from {town.name(cover)}"
      disabled={is_out_of_reach}
    />
    <Refusal cover={cover} card={:cover}/>
  </div>
}
