// The page's answer, in words.
import icons { Icon }
import ./answer
import ./clashes { Clashes }
import ./words

pub view Verdict() {
  <section class="verdict" aria-label="Verdict" aria-live="polite">
    match answer.verdict {
      :no_backups => {
        <h2>"Who is backing up?"</h2>
        <p>"Tick each property that has called in, on the map or on the tick sheet."</p>
      }
      :narrowed(suspects) => {
        <h2><strong>"{answer.suspect_metres} m"</strong> " of pipe could hold the blockage"</h2>
        <p>"That's {words.extent(suspects)}."</p>
      }
      :in_conflict(found) => {
        <h2 class="conflict">
          <Icon name={icons.triangle_alert}/>"No single blockage explains this"
        </h2>
        <Clashes clashes={found}/>
      }
    }
  </section>
}
