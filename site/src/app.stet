// Which Cover to Lift: an access point finder for a drain crew.
import widgets/toasts
import widgets/tooltips
import ./answer
import ./cover_card { CoverCard }
import ./help { Help }
import ./job
import ./keys
import ./kit { Kit }
import ./legend { Legend }
import ./lists { Lists }
import ./map
import ./next_step { NextStep }
import ./paid_out
import ./practice
import ./practice_parts { Cleared }
import ./side_view { SideView }
import ./toolbar { Toolbar }
import ./verdict { Verdict }

// No button can record a jet and pass over "Paid out".
claim never uses job.record_jet except [paid_out.record_jet]

view Page() {
  <div
    class="page dark"
    on.keydown={keys.press_on_the_page(event)}
    on.beforeinput={keys.keep_undo_in_its_field(event)}
  >
    <Toolbar/>
    <main>
      <div class="drawings">
        <map.Map/>
        <div class="dock">
          <Legend/>
          if job.chosen is some(cover) { <CoverCard cover={cover}/> }
        </div>
        if answer.verdict is :narrowed(_) and job.first_backup is some(start) {
          <SideView start={start}/>
        }
      </div>
      <div class="panel">
        if practice.found is some(found) and practice.current is some(played) {
          <Cleared found={found} lifted={played.lifted}/>
        } else {
          <Verdict/>
          if answer.next_step is some(step) { <NextStep step={step}/> }
          <Kit/>
          <Lists/>
          <Help/>
        }
      </div>
    </main>
    <toasts.ToastList/>
    <tooltips.Tooltips/>
  </div>
}
