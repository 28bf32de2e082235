// Which Cover to Lift: an access point finder for a drain crew.
import icons { Icon }
import ./cover_card { CoverCard }
import ./job
import ./kit { Kit }
import ./legend { Legend }
import ./lists { Lists }
import ./map
import ./next_step { NextStep }
import ./tick_sheet { TickSheet }
import ./verdict { Verdict }

view Page() {
  var is_ticking = false

  <div class="page dark">
    <header>
      <img src="/icon.svg" alt=""/>
      <hgroup>
        <h1>"Which Cover to Lift"</h1>
        <p>"Nether Soaking, two in the morning"</p>
      </hgroup>
      <button class="primary" on.click={@is_ticking = true}>
        <Icon name={icons.list_checks}/>"Tick sheet"
      </button>
    </header>
    <main>
      <div class="drawings">
        <map.Map/>
        <div class="dock">
          if job.chosen is some(cover) { <CoverCard cover={cover}/> } else { <Legend/> }
        </div>
      </div>
      <div class="panel">
        <Verdict/>
        if job.next_step is some(step) { <NextStep step={step}/> }
        <Kit/>
        <Lists/>
      </div>
    </main>
    if @is_ticking { <TickSheet on.close={@is_ticking = false}/> }
  </div>
}
