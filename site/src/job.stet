// The job in hand: its logbook, the crew's hose and filters, and the cover whose card is open. All
// but the last are saved in the browser, and every change to them is made here. So are Undo and
// Redo. During a drill, `reports` and `held_back` are the drill's, and the logbook is left alone.
import format { Flat }
import json { Json }
import storage
import extra/undo
import widgets/toasts
import ./blockage { Flow, Report }
import ./examples { Example }
import ./logbook { Logbook }
import ./practice
import ./reach { Hose }
import ./sewer { Span }
import ./shortlist { Cover, Filters, Traffic, is_allowed }
import ./ticks { Ticks }
import ./town

// In JSON, the logbook's fields lie beside the hose and the filters.
data Saved { logbook: Flat<Logbook>, hose: Hose = 40, filters: Filters = Filters {} }

Saved is Json

// A save may still name a held-back cover that its filters have since allowed. So this comes before
// the logbook is shown or changed, and before a filter is changed.
fn Saved.release_allowed_covers(edit self) {
  spec before = old @logbook.value
  claim identical(@logbook.value.ticks, before.ticks) and @logbook.value.jets == before.jets
  claim @hose == old @hose and @filters == old @filters
  claim every cover in town.covers {
    @logbook.value.held_back().has(cover)
      == (before.held_names.has(town.name(cover.point)) and not is_allowed(cover, @filters))
  }

  @logbook.value.release_allowed_covers(@filters)
}

var history = undo.History<Logbook>.new()

// The first visit opens on an example. Undo mustn't reach past another tab's work.
live store = storage.slot(
  "job",
  Saved { logbook: Flat(Logbook { ticks: Example.orchard_road.ticks() }) },
  on.outside_change: @history.clear(),
)

// The page and Undo both go by this, so neither has a cover held back that the filters allow.
live book = {
  var saved = copy @store.value
  saved.release_allowed_covers()
  saved.logbook.value
}

pub live can_undo = @history.can_undo() and not practice.is_on
pub live can_redo = @history.can_redo() and not practice.is_on

pub live example =
  Example.all.first_where(it => it.ticks() == @book.ticks and @book.jets.is_empty())

// The cover whose card is open.
pub var chosen: Cover? = none

pub live hose = @store.value.hose
pub live filters = @store.value.filters
pub live reports = practice.reports else @book.reports()
pub live held_back = if practice.is_on { practice.held_back } else { @book.held_back() }
pub live first_backup = @reports.first_where(it => it.flow() == :backing_up)?.point

pub fn flow_at(point: Size) -> Flow? {
  @reports.first_where(report => report.point == point and not report.is_jet())?.flow()
}

pub fn choose(point: Size?) {
  @chosen = if point is some(cover) { town.cover_at(cover) } else { none }
}

pub fn start_practice() {
  @chosen = none
  practice.start()
}

pub fn set_hose(metres: Hose) { @store.change(saved => saved.hose = metres) }

pub fn set_deepest(limit_cm: Int?) { change_filters(it => it.deepest_cm = limit_cm) }

pub fn set_busiest(traffic: Traffic) { change_filters(it => it.busiest = traffic) }

pub fn set_allows_private(allows: Bool) { change_filters(it => it.allows_private = allows) }

fn change_filters(make_change: pure fn(edit Filters)) {
  @store.change(saved => {
    // A cover that the old filters allowed stays, whatever the new ones say.
    saved.release_allowed_covers()
    make_change(edit saved.filters)
  })
}

pub fn report(point: Size, flow: Flow?) { change_reports(book => book.set_tick(point, flow)) }

// Ticking the same thing again takes it back.
pub fn toggle(point: Size, flow: Flow) {
  report(point, if flow_at(point) == flow { none } else { flow })
}

// `shown` is the suspects that are on the screen.
pub fn record_jet(shown: List<Span>, cover: Size, length: Hose) {
  is_recorded = change_reports(book => book.record_jet(shown, cover, length))
  if not is_recorded {
    toasts.show(
      "That jet wasn't recorded, since it reaches no metre that's still suspect.",
      kind: :warning,
    )
  }
}

pub fn take_back(unwanted: Report) { change_reports(book => book.take_back(unwanted)) }

// The hose and the filters stay as they are, since it's the same crew. No cover is held back.
pub fn start_over(first: Ticks) {
  @chosen = none
  take_undoable_step(saved => saved.logbook = Flat(Logbook { ticks: first }))
}

// A tab that was frozen hasn't heard of the others' saves, so these two look for themselves.
pub fn undo_report() {
  @store.read_again()
  var wanted = copy @book
  if @can_undo and @history.undo(edit wanted) { restore(wanted) }
}

pub fn redo_report() {
  @store.read_again()
  var wanted = copy @book
  if @can_redo and @history.redo(edit wanted) { restore(wanted) }
}

fn restore(wanted: Logbook) {
  change_logbook(saved => saved.logbook.value.restore(copy wanted))
}

// The crew's own ticks and jets come through here, since they can hold a cover back.
fn change_reports<R: Owned>(make_change: pure fn(edit Logbook) -> R) -> R {
  take_undoable_step(saved => {
    before = copy saved.logbook.value
    outcome = make_change(edit saved.logbook.value)
    saved.logbook.value.update_held_back(before, saved.hose, saved.filters)
    outcome
  })
}

// A change that leaves the logbook as it was isn't a step.
fn take_undoable_step<R: Owned>(make_change: pure fn(edit Saved) -> R) -> R {
  (before, outcome) = change_logbook(saved => {
    unchanged = copy saved.logbook.value
    (unchanged, make_change(edit saved))
  })

  // The log shows the ticks in order, which `==` on a Map ignores.
  if before != @book or before.ticks.keys() != @book.ticks.keys() { @history.record(before) }
  outcome
}

// Ticks and jets only change here, so a drill's controls must never get to it.
fn change_logbook<R: Owned>(make_change: pure fn(edit Saved) -> R) -> R {
  tested claim not practice.is_on

  @store.change(saved => {
    saved.release_allowed_covers()
    make_change(edit saved)
  })
}
