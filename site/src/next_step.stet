// What the crew should do next.
import ./advice { Advice, Outcomes }
import ./answer
import ./blockage { Flow }
import ./each_way { EachWay }
import ./guarded_button { GuardedButton }
import ./job
import ./paid_out { MetNothing, Refusal }
import ./practice
import ./practice_parts { DrillButtons, TwoJets }
import ./shortlist { Candidate }
import ./town
import ./words

pub view NextStep(step: Advice) {
  listed = step.candidate()
  name = town.name(listed.cover.point)
  is_up = listed.cover.is_up(job.reports)

  <section class="next-step" aria-label="Next step">
    <header>
      <div class="lid" aria-hidden="true">{name}</div>
      <div aria-live="polite">
        <h2>
          if step is :look(_, _) {
            if is_up { "Look under {name}, which is already up" } else { "Lift {name} and look" }
          } else if is_up {
            "Jet from {name}, which is already up"
          } else {
            "Lift {name} and jet"
          }
        </h2>
        <p>{words.access(listed.cover)}</p>
      </div>
    </header>
    match step {
      :look(_, left) => <Look point={listed.cover.point} left={left}/>
      :jet(_) => <p class="reason">
        "{listed.longest_run()} m of hose reaches every suspect pipe from here."
      </p>
      :jet_part(_, then) => <JetPart first={listed} then={then}/>
    }
    if practice.is_on {
      if step is :jet_part(_, some(second)) {
        <TwoJets first={listed.cover.point} second={second.cover.point}/>
      } else {
        <DrillButtons cover={listed.cover.point}/>
      }
    } else if step is not :look(_, _) {
      <AdvisedJet cover={listed.cover.point}/>
    }
  </section>
}

view AdvisedJet(cover: Size) {
  // The refusal comes first, since on a phone the cover's card may hide what's below the button.
  <Refusal cover={cover} card={:next_step}/>

  <div class="jet">
    <EachWay cover={cover}/>
    // Only this card moves on to another cover, whose jet a held Enter would record too.
    <MetNothing
      cover={cover}
      card={:next_step}
      on.keydown.enter={if event.repeat { event.prevent_default() }}
    />
  </div>
}

view Look(point: Size, left: Outcomes) {
  <p class="reason">"No listed cover reaches it all yet. What's under this one?"</p>
  if not practice.is_on {
    <div class="outcomes">
      <Outcome point={point} flow={:running_freely} left={left}/>
      <Outcome point={point} flow={:backing_up} left={left}/>
    </div>
  }
}

view Outcome(point: Size, flow: Flow, left: Outcomes) {
  <GuardedButton
    class="flow-button"
    data-flow={flow.name}
    aria-label="{town.name(point)} is {words.flow(flow)}"
    on.press={job.report(point, flow)}
  >
    "It's {words.flow(flow)}"
    <small>"leaves {left.after(flow)} m"</small>
  </GuardedButton>
}

view JetPart(first: Candidate, then: Candidate?) {
  <p class="reason">
    "The hose reaches {first.metres} of the {answer.suspect_metres} m from here. "
    if then is some(second) {
      "If that doesn't clear it, {town.name(second.cover.point)} reaches the rest."
    } else {
      "Looking under another listed cover wouldn't narrow it down."
    }
  </p>
  <LongerHose/>
}

pub view LongerHose() {
  if answer.with_enough_hose is some(listed) {
    <p class="longer-hose">
      "A {listed.longest_run()} m hose would reach it all from {town.name(listed.cover.point)}."
    </p>
  }
}
