// Which Cover to Lift: an access point finder for a drain crew.
import ./cover_card { CoverCard }
import ./job
import ./kit { Kit }
import ./legend { Legend }
import ./map
import ./next_step { NextStep }
import ./shortlist_table { ShortlistTable }
import ./verdict { Verdict }

view Page() {
  <div class="page dark">
    <header>
      <img src="/icon.svg" alt=""/>
      <hgroup>
        <h1>"Which Cover to Lift"</h1>
        <p>"Nether Soaking, two in the morning"</p>
      </hgroup>
    </header>
    <main>
      <div class="drawings">
        <map.Map/>
        <div class="dock">
          if job.chosen is some(cover) { <CoverCard cover={cover}/> } else { <Legend/> }
        </div>
      </div>
      <div class="panel">
        <Verdict/>
        if job.next_step is some(step) { <NextStep step={step}/> }
        <Kit/>
        <ShortlistTable/>
      </div>
    </main>
  </div>
}
