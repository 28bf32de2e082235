// What the page shows only during a drill.
import icons { Icon }
import ./guarded_button { GuardedButton }
import ./job
import ./practice
import ./sewer { Place }
import ./town
import ./words

// In a drill these stand in for the buttons that report, since the page knows what's down there.
pub view DrillButtons(cover: Size) {
  name = town.name(cover)

  if practice.found is none {
    <div class="drill-buttons">
      <GuardedButton disabled={job.flow_at(cover) is not none} on.press={practice.lift(cover)}>
        <Icon name={icons.flashlight}/>
        if job.flow_at(cover) is some(seen) {
          "{name} is {words.flow(seen)}"
        } else {
          "Look under {name}"
        }
      </GuardedButton>
      <JetButton cover={cover}/>
    </div>
  }
}

// For when it takes two covers to reach it all.
pub view TwoJets(first: Size, second: Size) {
  <div class="drill-buttons"><JetButton cover={first}/><JetButton cover={second}/></div>
}

view JetButton(cover: Size) {
  <GuardedButton on.press={practice.jet(cover, job.hose)}>
    <Icon name={icons.droplets}/>"Jet from {town.name(cover)}"
  </GuardedButton>
}

pub view Cleared(found: Place, lifted: [Size]) {
  <section class="cleared" aria-label="Cleared">
    <h2 role="status">"Cleared, with {lifted.size.with_noun("cover", "covers")} lifted"</h2>
    <p>"It was {practice.culprit}, {found.metre} m below {words.place(found.pipe)}."</p>
    <p>"Put back {lifted.map(town.name).join(", ")} and go home."</p>
    <button class="primary" autofocus on.click={job.start_practice()}>"Take another call"</button>
  </section>
}

// Marks where the blockage was, on the map.
pub view Burst(found: Place) {
  at = town.spot_in(found.pipe, found.metre)

  <g class="burst" transform="translate({at.x} {at.y})">
    <path d="M0 -17L4 -8L13 -12L9 -3L18 1L9 5L12 14L3 9L-1 18L-5 9L-14 12L-9 3L-18 -1L-9 -5L-12 -14L-3 -9Z"/>
  </g>
}
