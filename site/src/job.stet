// The job in hand, which is saved in the browser: the ticks, the jets, the hose and the filters.
import json { Json }
import storage
import extra/undo
import widgets/toasts
import ./blockage { Flow, Report }
import ./examples { Example }
import ./logbook { Logbook, SavedJet }
import ./practice
import ./reach { Hose }
import ./sewer { Span }
import ./shortlist { Cover, Filters, Traffic, is_allowed }
import ./ticks { Ticks }
import ./town

data Saved {
  ticks: Ticks,
  jets: List<SavedJet> = [],
  hose: Hose = 40,
  filters: Filters = Filters {},
  held_back: List<Text> = [],
}

Saved is Json

// The page and Undo both take the logbook from here, so neither has a cover held back that the
// filters allow.
fn Saved.logbook(self) -> Logbook {
  claim identical(result.ticks, @ticks) and result.jets == @jets
  claim every cover in town.covers {
    result.held_covers().has(cover)
      == (@held_back.has(town.name(cover.point)) and not is_allowed(cover, @filters))
  }

  var book = Logbook { ticks: @ticks, jets: @jets, held_back: @held_back }
  book.note_filters(@filters)
  book
}

var history = undo.History<Logbook>.new()

// The first visit opens on an example. Undo mustn't reach past another tab's work.
live store = storage.slot(
  "job",
  Saved { ticks: Example.orchard_road.ticks() },
  on.outside_change: @history.clear(),
)

pub live can_undo = @history.can_undo() and not practice.is_on
pub live can_redo = @history.can_redo() and not practice.is_on

pub live example =
  Example.all.first_where(it => it.ticks() == @store.value.ticks and @store.value.jets.is_empty())

// The cover whose card is open.
pub var chosen: Cover? = none

pub live hose = @store.value.hose
pub live filters = @store.value.filters
pub live reports = practice.reports else @store.value.logbook().reports()

pub live held_back = if practice.is_on {
  practice.held_back
} else {
  @store.value.logbook().held_covers()
}

pub live first_backup = @reports.first_where(it => it.flow() == :backing_up)?.point

pub fn set_hose(metres: Hose) { @store.change(saved => saved.hose = metres) }

pub fn set_deepest(limit_cm: Int?) { change_filters(it => it.deepest_cm = limit_cm) }

pub fn set_busiest(traffic: Traffic) { change_filters(it => it.busiest = traffic) }

pub fn set_allows_private(allows: Bool) { change_filters(it => it.allows_private = allows) }

fn change_filters(make_change: pure fn(edit Filters)) {
  @store.change(saved => {
    // A cover that the old filters allowed stays, whatever the new ones say.
    saved.held_back = saved.logbook().held_back
    make_change(edit saved.filters)
  })
}

pub fn flow_at(point: Size) -> Flow? {
  @reports.first_where(report => report.point == point and not report.is_jet())?.flow()
}

pub fn report(point: Size, flow: Flow?) {
  record_step(change_reports(book => book.set_tick(point, flow)))
}

// `shown` is the suspects that are on the screen.
pub fn record_jet(shown: List<Span>, cover: Size, length: Hose) {
  before = change_reports(book => _ = book.record_jet(shown, cover, length))
  record_step(before)
  if before.jets == @store.value.jets {
    toasts.show(
      "That jet wasn't recorded, since it reaches no metre that's still suspect.",
      kind: :warning,
    )
  }
}

pub fn take_back(unwanted: Report) {
  record_step(change_reports(book => book.take_back(unwanted)))
}

// The hose and the filters stay as they are, since it's the same crew.
pub fn start_over(first: Ticks) {
  @chosen = none
  record_step(replace_logbook(Logbook { ticks: first }))
}

// The log shows the ticks in order, which `==` on a Map ignores.
fn record_step(before: Logbook) {
  after = @store.value.logbook()
  if before != after or before.ticks.keys() != after.ticks.keys() { @history.record(before) }
}

// A tab that was frozen hasn't heard of the others' saves, so these two look for themselves.
pub fn undo_report() {
  @store.read_again()
  var shown = @store.value.logbook()
  if @can_undo and @history.undo(edit shown) { _ = replace_logbook(shown) }
}

pub fn redo_report() {
  @store.read_again()
  var shown = @store.value.logbook()
  if @can_redo and @history.redo(edit shown) { _ = replace_logbook(shown) }
}

fn change_reports(make_change: pure fn(edit Logbook)) -> Logbook {
  change_logbook((book, saved) => {
    make_change(edit book)
    book.note_reports_since(saved.logbook(), saved.hose, saved.filters)
  })
}

fn replace_logbook(other: Logbook) -> Logbook {
  change_logbook((book, _) => book.replace_with(copy other))
}

// Ticks and jets only change here, so a drill's controls must never get to it. Returns them as they
// were.
fn change_logbook(make_change: pure fn(edit Logbook, Saved)) -> Logbook {
  tested claim not practice.is_on

  @store.change(saved => {
    before = saved.logbook()
    var book = copy before
    make_change(edit book, saved)
    saved.ticks = book.ticks
    saved.jets = book.jets
    saved.held_back = book.held_back
    before
  })
}

// Ticking the same thing again takes it back.
pub fn toggle(point: Size, flow: Flow) {
  report(point, if flow_at(point) == flow { none } else { flow })
}

pub fn start_practice() {
  @chosen = none
  practice.start()
}

pub fn choose(point: Size?) {
  @chosen = if point is some(cover) { town.cover_at(cover) } else { none }
}
