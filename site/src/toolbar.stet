// The page's heading, and the buttons that act on the whole job.
import icons { Icon }
import widgets/menus
import ./examples { Example }
import ./job
import ./practice
import ./tick_sheet { TickSheet }

pub view Toolbar() {
  <header>
    <img src="/icon.svg" alt=""/>
    <hgroup>
      <h1>"Which Cover to Lift"</h1>
      <p>{subtitle()}</p>
    </hgroup>
    if practice.current is some(playing) {
      <div class="actions">
        <span class="tally" role="status">
          "{playing.lifted.size.with_noun("cover", "covers")} lifted"
        </span>
        <button on.click={practice.stop()}>"Back to the job"</button>
      </div>
    } else {
      <JobButtons/>
    }
  </header>
}

fn subtitle() -> Text {
  if practice.is_on {
    return "Practice: clear the hidden blockage with as few lifts as you can"
  }

  if job.example is some(example) { return "Example: {example.title}" }
  "Nether Soaking, two in the morning"
}

view JobButtons() {
  var is_ticking = false

  <div class="history">
    <button
      class="ghost icon"
      aria-label="Undo"
      data-tip="Undo"
      disabled={not job.can_undo}
      on.click={job.undo_report()}
    >
      <Icon name={icons.undo_2}/>
    </button>
    <button
      class="ghost icon"
      aria-label="Redo"
      data-tip="Redo"
      disabled={not job.can_redo}
      on.click={job.redo_report()}
    >
      <Icon name={icons.redo_2}/>
    </button>
  </div>
  <div class="actions">
    <menus.Menu class="ghost">
      view label() { "Examples" }
      for example in Example.all {
        <menus.MenuItem on.click={job.start_over(example.ticks())}>{example.title}</menus.MenuItem>
      }
    </menus.Menu>
    <button class="ghost" on.click={job.start_practice()}>"Practice"</button>
    <button class="ghost" on.click={job.start_over(Map())}>"New job"</button>
    <button class="primary" on.click={@is_ticking = true}>
      <Icon name={icons.list_checks}/>"Tick sheet"
    </button>
  </div>
  if @is_ticking { <TickSheet on.close={@is_ticking = false}/> }
}
