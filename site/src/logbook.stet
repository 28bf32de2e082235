// The part of a job that Undo goes back through: its ticks, its jets, and which covers are held
// back. They're saved by the names of their sites, and this file turns them into the reports and
// covers that the rules take. staying.stet says when a cover is held back or released.
import json { Json }
import ./blockage { Flow, Jet, Report }
import ./conflict
import ./findings
import ./jets
import ./reach { Hose, hose_needed }
import ./sewer { Place, Span, is_in }
import ./shortlist { Cover, Filters, is_allowed }
import ./staying
import ./ticks { Ticks }
import ./town { network }

pub data SavedSpan { pipe: Text, from: Int, to: Int }

// `ticks_before` keeps the jet's turn among the ticks.
pub data SavedJet { cover: Text, length: Int, ruled_out: List<SavedSpan>, ticks_before: Size }

// `held_names` is how the held-back covers are saved. `held_back()` gives the covers themselves.
pub data Logbook { ticks: Ticks, jets: List<SavedJet> = [], held_names: List<Text> = [] }

pub Logbook is Json { held_names as "held_back" }

// The ticks and the jets, in the order that they came.
pub fn Logbook.reports(self) -> List<Report> {
  claim conflict.has_no_repeats(result)
  claim every report: Report {
    result.has(report)
      == (ticks.reports(@ticks).has(report) or @jets.any(saved => saved.report() == report))
  }

  var found = ticks.reports(@ticks)
  var turn = found.size
  for saved in reverse @jets {
    report = saved.report() else continue
    turn = min(turn, saved.ticks_before)
    if not found.has(report) { found.insert(turn, report) }
  }

  found
}

// A saved jet may have been written by hand, so this is none for one that doesn't fit the village.
fn SavedJet.report(self) -> Report? {
  cover = try town.cover_at(try town.find(@cover))
  length = try Hose.of(@length)
  ruled_out = @ruled_out.filter_map(saved => saved.span())
  if length == 0 or ruled_out.is_empty() or ruled_out.size < @ruled_out.size { return none }
  Report { point: cover.point, finding: :met_nothing(Jet { length, ruled_out }) }
}

fn SavedSpan.span(self) -> Span? {
  pipe = try town.find(@pipe)
  if not (network.has_pipe(pipe) and 0 <= @from < @to <= network.length(pipe)) { return none }
  Span { pipe, from: @from, to: @to }
}

pub fn Logbook.set_tick(edit self, point: Size, flow: Flow?) {
  // What a jet ruled out is fixed.
  claim @jets.size == old @jets.size
  claim every i in 0..@jets.size { @jets[i].report() == (old @jets)[i].report() }

  if ticks.reports(@ticks).find_where(report => report.point == point) is some(turn) {
    for edit saved in @jets {
      if saved.ticks_before > turn { saved.ticks_before -= 1 }
    }
  }

  ticks.set(edit @ticks, point, flow)
}

fn Logbook.suspects(self) -> List<Span> { findings.verdict(network, @reports()).suspects() }

// `shown` is the suspects that the crew went by, which are out of date in a tab that has missed
// another's save. Returns false if the jet rules nothing out, and so isn't recorded.
pub fn Logbook.record_jet(edit self, shown: [Span], cover: Size, length: Hose) -> Bool {
  require town.cover_at(cover) is not none
  claim identical(@ticks, old @ticks)
  claim if not result { @jets == old @jets }
  claim result == any place: Place {
    is_in(shown, place)
      and is_in((old self).suspects(), place)
      and hose_needed(network, cover, place.pipe, place.metre) <= length
  }

  // What's read back is the old jets, and then one that rules out just the right metres.
  claim if result {
    @jets.size == old @jets.size + 1
      and @jets[..@jets.size - 1] == old @jets
      and @jets[@jets.size - 1].report() is some(report)
      and report.point == cover
      and every place: Place {
        report.has_jetted(place)
          == (is_in(shown, place)
            and is_in((old self).suspects(), place)
            and hose_needed(network, cover, place.pipe, place.metre) <= length)
      }
  }

  report = jets.missed(network, sewer.overlap(shown, @suspects()), cover, length) else return false
  :met_nothing(jet) = report.finding else panic("a miss is a jet")
  proof town.names_lead_back()

  @jets.push(SavedJet {
    cover: town.name(cover),
    length,
    ruled_out: jet.ruled_out.map(it => SavedSpan {
      pipe: town.name(it.pipe),
      from: it.from,
      to: it.to,
    }),
    ticks_before: ticks.reports(@ticks).size,
  })

  prove @jets[@jets.size - 1].ruled_out.filter_map(saved => saved.span()) == jet.ruled_out
  true
}

pub fn Logbook.take_back(edit self, report: Report) {
  claim if report.is_jet() {
    every other: Report {
      @reports().has(other) == ((old self).reports().has(other) and other != report)
    }
  }

  if report.is_jet() {
    @jets.retain(saved => saved.report() != report)
  } else {
    @set_tick(report.point, none)
  }
}

pub fn Logbook.held_back(self) -> List<Cover> {
  town.covers.filter(cover => @held_names.has(town.name(cover.point)))
}

fn Logbook.set_held_back(edit self, covers: [Cover]) {
  require covers.all(cover => cover.point < network.size())
  claim identical(self, Logbook { ..old self, held_names: @held_names })
  claim every cover in town.covers {
    @held_back().has(cover) == covers.any(it => it.point == cover.point)
  }

  proof town.names_lead_back()
  @held_names = covers.map(cover => town.name(cover.point))
}

// This follows each change that the crew makes to its reports. A cover's first report may hold it
// back, and it's released when its last one goes.
pub fn Logbook.update_held_back(edit self, before: Logbook, hose: Hose, filters: Filters) {
  @set_held_back(
    staying.held_after_reports(
      network,
      town.covers,
      hose,
      filters,
      before.held_back(),
      before.reports(),
      @reports(),
    )
  )
}

pub fn Logbook.release_allowed_covers(edit self, filters: Filters) {
  claim identical(self, Logbook { ..old self, held_names: @held_names })
  claim every cover in town.covers {
    @held_back().has(cover)
      == ((old self).held_back().has(cover) and not is_allowed(cover, filters))
  }

  // A cover is saved by its name, and no two covers share a site.
  prove every cover in town.covers { town.cover_at(cover.point) == cover }
  still_held = staying.held_after_filters(@held_back(), filters)
  prove every it in still_held { town.covers.has(it) }
  prove every cover in town.covers {
    still_held.any(it => it.point == cover.point) == still_held.has(cover)
  }

  @set_held_back(still_held)
}

// For Undo and Redo. The filters may have allowed a cover since `other` was put aside, so one
// that's staying now isn't held back again.
pub fn Logbook.restore(edit self, take other: Logbook) {
  staying_now = staying.among(town.covers, @reports(), @held_back())
  other.set_held_back(other.held_back().filter(cover => not staying_now.has(cover)))
  self = other
}

// The page's sentence about a clash of ticks is true, whatever has been reported in the village.
pub proof fn every_clash_has_the_usual_shape(book: Logbook) {
  claim every clash in conflict.clashes(network, book.reports()) {
    conflict.has_a_jet(clash) or conflict.has_the_usual_shape(network, clash)
  }

  town.reports_of_one_kind_agree(book.reports())
}
