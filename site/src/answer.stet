// All that follows from the job's reports, hose and filters. Nothing is stored here.
import ./advice
import ./blockage { Report }
import ./conflict
import ./findings
import ./job
import ./sewer { Span }
import ./shortlist { Filters }
import ./staying
import ./town { network }

pub live verdict = findings.verdict(network, job.reports)
pub live suspects = @verdict.suspects()
pub live suspect_metres = sewer.total_length(@suspects)

pub live jetted = blockage.jetted(job.reports)

pub live pipe_states =
  town.points.map(pipe => findings.pipe_state(network, job.reports, @verdict, pipe))

live staying_covers = staying.among(town.covers, job.reports, job.held_back)

pub live shortlisted =
  shortlist.shortlist(network, town.covers, @suspects, job.hose, job.filters, @staying_covers)

// These would be on the shortlist if there were no filters.
live within_reach = shortlist.shortlist(network, town.covers, @suspects, job.hose, Filters {}, [])

pub live filtered_out =
  @within_reach.filter(it => not is_shortlisted(it.cover.point)).map(it => it.cover)

pub live next_step = advice.advise(network, job.reports, @suspects, @shortlisted)

pub live with_enough_hose = shortlist.with_least_hose(
  network, town.covers, job.reports, @suspects, job.filters, @staying_covers,
)

// What the hose reaches from the cover whose card is open, whatever the filters say.
pub live chosen_reach = @within_reach.first_where(it => job.chosen == it.cover)

// The drawings lay the hose from the chosen cover, or else from the one that's advised.
pub live hose_laid = if job.chosen is none { @next_step?.candidate() } else { @chosen_reach }

// The parts of a pipe that are in its state. The rest of a suspect pipe has been jetted.
pub fn parts_in_state(pipe: Size) -> List<Span> {
  if @pipe_states[pipe] != :suspect { return [network.whole(pipe)] }
  @suspects.filter(span => span.pipe == pipe)
}

pub fn is_shortlisted(point: Size) -> Bool {
  @shortlisted.any(listed => listed.cover.point == point)
}

// The filters would have dropped this cover, if it weren't up.
pub fn is_listed_for_being_up(point: Size) -> Bool {
  @shortlisted.any(listed => listed.cover.point == point and not listed.cover.passes(job.filters))
}

live clashes: List<List<Report>> = if @verdict is :in_conflict(found) { found } else { [] }

live in_conflict: List<Report> = if @clashes.is_empty() {
  []
} else {
  conflict.all_in_conflict(network, job.reports)
}

// These only clash in ways that overlap the clashes that are spelled out.
pub live also_in_conflict = @in_conflict.filter(report => not @spelled_out.has(report))
live spelled_out: List<Report> = @clashes.flat_map(clash => clash + stand_ins(clash))

pub fn is_in_conflict(point: Size) -> Bool { @in_conflict.any(report => report.point == point) }

pub fn stand_ins(clash: [Report]) -> List<Report> {
  conflict.stand_ins(network, job.reports, @clashes, clash)
}

pub fn settles_it(suspected: Report) -> Bool {
  conflict.settles_it(network, job.reports, suspected)
}
