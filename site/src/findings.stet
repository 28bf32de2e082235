// What the reports say about a sewer, as a whole and pipe by pipe.
import ./blockage { Flow, Report, explains, has_a_backup }
import ./conflict
import ./sewer { Sewer, Span, is_downstream }

// The suspects lie along one line of pipes, and are listed from its downstream end.
pub type Verdict =
  | no_backups
  | narrowed(suspects: List<Span>)
  | in_conflict(clashes: List<List<Report>>)

pub fn verdict(network: Sewer, reports: [Report]) -> Verdict {
  require network.size() > 1
  claim terminates
  claim (result is :no_backups) == reports.all(report => report.flow() != :backing_up)
  claim match result {
    :no_backups => true
    :narrowed(suspects) =>
      not suspects.is_empty() and suspects == blockage.suspects(network, reports)
    :in_conflict(clashes) => not conflict.can_agree(network, reports)
      and not clashes.is_empty()
      and clashes == conflict.clashes(network, reports)
  }

  if not has_a_backup(reports) { return :no_backups }
  suspects = blockage.suspects(network, reports)
  if suspects.is_empty() {
    :in_conflict(conflict.clashes(network, reports))
  } else {
    :narrowed(suspects)
  }
}

pub fn Verdict.suspects(self) -> List<Span> {
  if self is :narrowed(suspects) { suspects } else { [] }
}

// The verdict's length, without the search for its clashes. This is none until something backs up.
pub fn metres_left(network: Sewer, reports: [Report]) -> Int? {
  require network.size() > 1
  claim match verdict(network, reports) {
    :no_backups => result is none
    :narrowed(suspects) =>
      result is some(metres) and metres > 0 and metres == sewer.metres_in(suspects)
    :in_conflict(_) => result == 0
  }

  if not has_a_backup(reports) { return none }
  sewer.total_length(blockage.suspects(network, reports))
}

// The page takes its suspects from the verdict, so this says the brief's rule of that.
pub proof fn the_verdict_has_just_the_suspects(network: Sewer, reports: [Report]) {
  require network.size() > 1

  spec run = verdict(network, reports).suspects()
  spec has_backup = reports.any(report => report.flow() == :backing_up)
  claim if has_backup { run == blockage.suspects(network, reports) } else { run.is_empty() }

  // Only a jet can break the run.
  claim conflict.has_a_jet(reports)
    or every i in 1..run.size { network.lower_end(run[i].pipe) == run[i - 1].pipe }

  if not conflict.has_a_jet(reports)
      and reports.first_where(report => report.flow() == :backing_up) is some(backup) {
    blockage.ticks_alone_leave_whole_pipes(network, reports)

    prove every i in 1..run.size { network.lower_end(run[i].pipe) == run[i - 1].pipe } by {
      blockage.suspects_have_no_gap(network, reports, backup, run[i - 1].pipe, run[i].pipe)
    }
  }
}

// A pipe is disputed if a clash's backups point to it, and its other tick clears it. It's
// jetted if the ticks leave it, and jets have ruled out all of it.
pub type PipeState = unknown | suspect | jetted | backed_up | clear | disputed

pub fn pipe_state(network: Sewer, reports: [Report], found: Verdict, pipe: Size) -> PipeState {
  claim (result == :suspect) == found.suspects().any(span => span.pipe == pipe)
  claim if result == :clear {
    any report in reports {
      report.flow() == :running_freely and is_downstream(network, pipe, report.point)
    }
  }

  match found {
    :narrowed(suspects) if suspects.any(span => span.pipe == pipe) => :suspect
    :in_conflict(clashes) if clashes.any(clash => is_shared(network, clash, pipe)) => :disputed
    _ if is_below(network, reports, :running_freely, pipe) => :clear
    :narrowed(_) | :in_conflict(_) if reports.all(report => report.allows(network, pipe)) => :jetted
    _ if is_below(network, reports, :backing_up, pipe) => :backed_up
    else => :unknown
  }
}

fn is_below(network: Sewer, reports: [Report], flow: Flow, pipe: Size) -> Bool {
  reports.any(report => report.flow() == flow and network.drains_through(report.point, pipe))
}

fn is_shared(network: Sewer, clash: [Report], pipe: Size) -> Bool {
  clash.all(report => report.flow() != :backing_up or network.drains_through(report.point, pipe))
    and is_below(network, clash, :backing_up, pipe)
    and is_below(network, clash, :running_freely, pipe)
}
