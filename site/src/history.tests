// A plain model of Undo and Redo. Like model.tests, it shares no code with the page.
import ./model { Job, Seen }

// Each report has a number, since one that's taken back and made again is a new report.
data Version { seen: List<Seen>, held_back: List<Size>, numbers: Map<Seen, Int> }

// `allowed` has the number of each report whose cover the filters have allowed while it was there.
pub type History {
  past: List<Version> = [],
  future: List<Version> = [],
  numbers: Map<Seen, Int> = Map(),
  made: Int = 0,
  allowed: Set<Int> = Set(),
}

pub fn History.new(job: Job) -> History {
  var history = History {}
  history.note(job)
  history
}

// This follows each change of the reports or the filters.
pub fn History.note(edit self, job: Job) {
  @numbers.retain((it, _) => job.seen.has(it))
  for it in job.seen {
    if not @numbers.has(it) {
      @made += 1
      @numbers[it] = @made
    }

    if job.allows(it.point) { @allowed.add(@numbers[it]) }
  }
}

fn History.version_of(self, job: Job) -> Version {
  Version { seen: job.seen, held_back: job.held_back, numbers: @numbers }
}

pub fn History.record(edit self, before: Job, after: Job) {
  if after.seen == before.seen { return }
  @past.push(@version_of(before))
  @future.clear()
  @note(after)
}

pub fn History.can_redo(self) -> Bool { not @future.is_empty() }

pub fn History.undo(edit self, edit job: Job) {
  earlier = @past.pop() else return
  @future.push(@version_of(job))
  @restore(edit job, earlier)
}

pub fn History.redo(edit self, edit job: Job) {
  later = @future.pop() else return
  @past.push(@version_of(job))
  @restore(edit job, later)
}

// A cover comes back as it was, unless it's staying now or one of its reports has been allowed.
fn History.restore(edit self, edit job: Job, other: Version) {
  job.held_back = other.held_back.filter(cover => {
    is_staying = job.is_up(cover) and not job.held_back.has(cover)
    reports = other.seen.filter(it => it.point == cover)
    not is_staying and not reports.any(it => @allowed.has(other.numbers[it]))
  })

  job.seen = other.seen
  job.note_filters()
  @numbers = other.numbers
  @note(job)
}
