// The job in hand, which is saved in the browser: what's been ticked, the hose and the filters.
import json { Json }
import storage
import extra/undo
import ./blockage { Flow }
import ./examples { Example }
import ./practice
import ./reach { Hose }
import ./shortlist { Cover, Filters, Traffic }
import ./ticks { Ticks }
import ./town

data Saved { ticks: Ticks, hose: Hose = 40, filters: Filters = Filters {} }
Saved is Json

var history = undo.History<Ticks>.new()

// The first visit opens on an example. Undo mustn't reach past another tab's work.
live store = storage.slot(
  "job",
  Saved { ticks: Example.orchard_road.ticks() },
  on.outside_change: @history.clear(),
)

pub live can_undo = @history.can_undo() and not practice.is_on
pub live can_redo = @history.can_redo() and not practice.is_on
pub live example = Example.all.first_where(it => it.ticks() == @store.value.ticks)

// The cover whose card is open.
pub var chosen: Cover? = none

pub live hose = @store.value.hose
pub live filters = @store.value.filters
pub live reports = practice.reports else ticks.reports(@store.value.ticks)
pub live first_backup = @reports.first_where(it => it.flow() == :backing_up)?.point

pub fn set_hose(metres: Hose) { @store.change(saved => saved.hose = metres) }

pub fn set_deepest(limit_cm: Int?) { @store.change(saved => saved.filters.deepest_cm = limit_cm) }

pub fn set_busiest(traffic: Traffic) { @store.change(saved => saved.filters.busiest = traffic) }

pub fn set_allows_private(allows: Bool) {
  @store.change(saved => saved.filters.allows_private = allows)
}

pub fn flow_at(point: Size) -> Flow? {
  @reports.first_where(report => report.point == point)?.flow()
}

// Ticks only change here and in `swap_ticks`, so a drill's controls must never get to either.
pub fn report(point: Size, flow: Flow?) {
  tested claim not practice.is_on

  before = @store.change(saved => {
    earlier = copy saved.ticks
    ticks.set(edit saved.ticks, point, flow)
    earlier
  })

  record_step(before)
}

// The hose and the filters stay as they are, since it's the same crew.
pub fn start_over(first: Ticks) {
  @chosen = none
  record_step(swap_ticks(first))
}

// The log shows the ticks in order, which `==` on a Map ignores.
fn record_step(before: Ticks) {
  after = @store.value.ticks
  if before != after or before.keys() != after.keys() { @history.record(before) }
}

// A tab that was frozen hasn't heard of the others' saves, so these two look for themselves.
pub fn undo_ticks() {
  @store.read_again()
  var shown = copy @store.value.ticks
  if @can_undo and @history.undo(edit shown) { _ = swap_ticks(shown) }
}

pub fn redo_ticks() {
  @store.read_again()
  var shown = copy @store.value.ticks
  if @can_redo and @history.redo(edit shown) { _ = swap_ticks(shown) }
}

fn swap_ticks(wanted: Ticks) -> Ticks {
  tested claim not practice.is_on

  @store.change(saved => replace(edit saved.ticks, wanted))
}

// Ticking the same thing again takes it back.
pub fn toggle(point: Size, flow: Flow) {
  report(point, if flow_at(point) == flow { none } else { flow })
}

pub fn start_practice() {
  @chosen = none
  practice.start()
}

pub fn choose(point: Size?) {
  @chosen = if point is some(cover) { town.cover_at(cover) } else { none }
}
