// The job in hand, which is saved in the browser: the ticks, the jets, the hose and the filters.
import json { Json }
import storage
import extra/undo
import widgets/toasts
import ./blockage { Flow, Report }
import ./examples { Example }
import ./logbook { Logbook, SavedJet }
import ./practice
import ./reach { Hose }
import ./sewer { Span }
import ./shortlist { Cover, Filters, Traffic }
import ./ticks { Ticks }
import ./town

data Saved {
  ticks: Ticks,
  jets: List<SavedJet> = [],
  hose: Hose = 40,
  filters: Filters = Filters {},
}

Saved is Json

fn Saved.logbook(self) -> Logbook { Logbook { ticks: @ticks, jets: @jets } }

var history = undo.History<Logbook>.new()

// The first visit opens on an example. Undo mustn't reach past another tab's work.
live store = storage.slot(
  "job",
  Saved { ticks: Example.orchard_road.ticks() },
  on.outside_change: @history.clear(),
)

pub live can_undo = @history.can_undo() and not practice.is_on
pub live can_redo = @history.can_redo() and not practice.is_on

pub live example =
  Example.all.first_where(it => Logbook { ticks: it.ticks() } == @store.value.logbook())

// The cover whose card is open.
pub var chosen: Cover? = none

pub live hose = @store.value.hose
pub live filters = @store.value.filters
pub live reports = practice.reports else @store.value.logbook().reports()
pub live first_backup = @reports.first_where(it => it.flow() == :backing_up)?.point

pub fn set_hose(metres: Hose) { @store.change(saved => saved.hose = metres) }

pub fn set_deepest(limit_cm: Int?) { @store.change(saved => saved.filters.deepest_cm = limit_cm) }

pub fn set_busiest(traffic: Traffic) { @store.change(saved => saved.filters.busiest = traffic) }

pub fn set_allows_private(allows: Bool) {
  @store.change(saved => saved.filters.allows_private = allows)
}

pub fn flow_at(point: Size) -> Flow? {
  @reports.first_where(report => report.point == point and not report.is_jet())?.flow()
}

pub fn report(point: Size, flow: Flow?) {
  record_step(change_logbook(book => book.set_tick(point, flow)))
}

// `shown` is the suspects that are on the screen.
pub fn record_jet(shown: List<Span>, cover: Size, length: Hose) {
  before = change_logbook(book => _ = book.record_jet(shown, cover, length))
  record_step(before)
  if before.jets == @store.value.jets {
    toasts.show(
      "That jet wasn't recorded, since it reaches no metre that's still suspect.",
      kind: :warning,
    )
  }
}

pub fn take_back(unwanted: Report) {
  record_step(change_logbook(book => book.take_back(unwanted)))
}

// The hose and the filters stay as they are, since it's the same crew.
pub fn start_over(first: Ticks) {
  @chosen = none
  record_step(change_logbook(book => book = Logbook { ticks: copy first }))
}

// The log shows the ticks in order, which `==` on a Map ignores.
fn record_step(before: Logbook) {
  after = @store.value.logbook()
  if before != after or before.ticks.keys() != after.ticks.keys() { @history.record(before) }
}

// A tab that was frozen hasn't heard of the others' saves, so these two look for themselves.
pub fn undo_report() {
  @store.read_again()
  var shown = @store.value.logbook()
  if @can_undo and @history.undo(edit shown) { _ = change_logbook(book => book = copy shown) }
}

pub fn redo_report() {
  @store.read_again()
  var shown = @store.value.logbook()
  if @can_redo and @history.redo(edit shown) { _ = change_logbook(book => book = copy shown) }
}

// Ticks and jets only change here, so a drill's controls must never get to it. Returns them as they
// were.
fn change_logbook(make_change: pure fn(edit Logbook)) -> Logbook {
  tested claim not practice.is_on

  @store.change(saved => {
    var book = saved.logbook()
    make_change(edit book)
    Logbook {
      ticks: replace(edit saved.ticks, book.ticks),
      jets: replace(edit saved.jets, book.jets),
    }
  })
}

// Ticking the same thing again takes it back.
pub fn toggle(point: Size, flow: Flow) {
  report(point, if flow_at(point) == flow { none } else { flow })
}

pub fn start_practice() {
  @chosen = none
  practice.start()
}

pub fn choose(point: Size?) {
  @chosen = if point is some(cover) { town.cover_at(cover) } else { none }
}
