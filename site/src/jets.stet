// What a jet that met nothing rules out.
import ./blockage { Jet, Report, fits }
import ./reach { Hose, hose_needed }
import ./sewer { Place, Sewer, Span, is_in }

// The crew is taken to have jetted each way that the suspects lay, and no other. This is none for a
// jet that would reach no suspect.
pub fn missed(network: Sewer, suspects: [Span], cover: Size, length: Hose) -> Report? {
  require cover < network.size() and suspects.all(span => network.has_span(span))
  claim (result is none) == every place: Place {
    not (is_in(suspects, place) and hose_needed(network, cover, place.pipe, place.metre) <= length)
  }

  claim if result is some(report) {
    report.point == cover
      and report.finding is :met_nothing(jet)
      and jet.length == length
      and not jet.ruled_out.is_empty()
      and length > 0
      and jet.ruled_out.all(span => network.has_span(span))
  }

  claim if result is some(report) {
    every place: Place {
      report.has_jetted(place)
        == (is_in(suspects, place)
          and hose_needed(network, cover, place.pipe, place.metre) <= length)
    }
  }

  ruled_out = reach.stretches(network, cover, suspects, length).map(stretch => stretch.reached())
  if ruled_out.is_empty() { return none }
  Report { point: cover, finding: :met_nothing(Jet { length, ruled_out }) }
}

// Reads the metres that were paid out. A fraction rounds down, so a jet is never overstated.
pub fn read_length(typed: Str, hose: Hose) -> Hose? {
  claim if result is some(length) { 1 <= length <= hose }

  (whole, fraction) = typed.trim().cut('.')
  length = try whole.to_int()
  if 1 <= length <= hose and (fraction else "").bytes.all(it => it.is_digit()) {
    length
  } else {
    none
  }
}

// The harm would be for a jet that really missed the blockage to rule it out.
pub proof fn a_true_miss_fits_the_blockage(
  network: Sewer,
  suspects: [Span],
  cover: Size,
  length: Hose,
  blocked: Place,
) {
  require cover < network.size() and suspects.all(span => network.has_span(span))
  require hose_needed(network, cover, blocked.pipe, blocked.metre) > length
  claim if missed(network, suspects, cover, length) is some(report) {
    fits(network, blocked, report)
  }
}
