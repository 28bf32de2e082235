// The drill that's being played, if any: how it's set, its looks and jets, and the covers that it
// holds back. It uses the job's hose and filters, but leaves the logbook alone, and isn't saved.
import widgets/toasts
import ./blockage { Report }
import ./drill { Drill }
import ./job
import ./reach { Hose }
import ./sewer { Place }
import ./shortlist { Cover }
import ./staying
import ./town { network }

const culprits: List<Text> = [
  "a fatberg",
  "a rope of wet wipes",
  "a knot of willow roots",
  "a lump of builder's plaster",
  "a toy dinosaur",
  "somebody's bath towel",
]

pub var current: Drill? = none
pub var culprit = ""

// The covers that were lifted in this drill, but that the filters still apply to.
pub var held_back: List<Cover> = []

pub live is_on = @current is not none
pub live found = @current?.found()

// Once the blockage is cleared, everything that was backing up runs again.
pub live reports: List<Report>? = if @found is none {
  @current?.reports
} else {
  @current?.reports.map(report => if report.is_jet() {
    report
  } else {
    blockage.tick(report.point, :running_freely)
  })
}

// One or two of the properties above the blockage call in.
pub fn start() {
  pipe = one_of(town.points[1..].filter(point => not town.is_property(point)))
  flooded = town.properties.filter(point => network.drains_through(point, pipe))
  (first, second) = (one_of(flooded), one_of(flooded))
  hidden = Place { pipe, metre: 1 + Random.below(network.length(pipe)) }
  @current = Drill(network, hidden, if first == second { [first] } else { [first, second] })
  @culprit = one_of(culprits)
  @held_back = []
}

fn one_of<T: Copy>(choices: [T]) -> T { choices[Random.below(choices.size)] }

pub fn stop() { @current = none }

// This watches the filters, since another tab can change them too.
task release_allowed_covers {
  restart on job.filters

  @held_back = staying.held_after_filters(@held_back, job.filters)
}

// A move's reports can hold a cover back, as the job's can.
fn play(make_move: pure fn(edit Drill)) {
  if edit @current is some(playing) {
    before = copy playing.reports
    make_move(edit playing)
    @held_back = staying.held_after_reports(
      network, town.covers, job.hose, job.filters, @held_back, before, playing.reports,
    )
  }
}

pub fn lift(cover: Size) { play(playing => playing.lift(cover)) }

pub fn jet(cover: Size, hose: Hose) {
  play(playing => playing.jet(cover, hose))
  if @found is none {
    toasts.show("The hose from {town.name(cover)} met nothing. It's still blocked.", kind: :warning)
  }
}
