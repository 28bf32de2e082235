// Which Cover to Lift: an access point finder for a drain crew.
import widgets/shortcuts
import widgets/toasts
import widgets/tooltips
import ./answer
import ./cover_card { CoverCard }
import ./help { Help }
import ./job
import ./kit { Kit }
import ./legend { Legend }
import ./lists { Lists }
import ./map
import ./next_step { NextStep }
import ./practice
import ./practice_parts { Cleared }
import ./side_view { SideView }
import ./toolbar { Toolbar }
import ./verdict { Verdict }

type Shortcut = undo | redo | close_card

const commands: List<shortcuts.Command<Shortcut>> = [
  shortcuts.Command { id: :undo, label: "Undo", keys: "mod+z" },
  shortcuts.Command { id: :redo, label: "Redo", keys: "mod+shift+z" },
  shortcuts.Command { id: :close_card, label: "Close the cover's card", keys: "escape" },
]

fn run(shortcut: Shortcut) {
  match shortcut {
    :undo => job.undo_ticks()
    :redo => job.redo_ticks()
    :close_card => job.choose(none)
  }
}

view Page() {
  var listener = shortcuts.Listener()

  <div
    class="page dark"
    on.keydown={if @listener.press(event, commands) is some(shortcut) { run(shortcut) }}
  >
    <Toolbar/>
    <main>
      <div class="drawings">
        <map.Map/>
        <div class="dock">
          <Legend/>
          if job.chosen is some(cover) { <CoverCard cover={cover}/> }
        </div>
        if answer.verdict is :narrowed(_) and job.first_backup is some(start) {
          <SideView start={start}/>
        }
      </div>
      <div class="panel">
        if practice.found is some(found) and practice.current is some(played) {
          <Cleared found={found} lifted={played.lifted}/>
        } else {
          <Verdict/>
          if answer.next_step is some(step) { <NextStep step={step}/> }
          <Kit/>
          <Lists/>
          <Help/>
        }
      </div>
    </main>
    <toasts.ToastList/>
    <tooltips.Tooltips/>
  </div>
}
