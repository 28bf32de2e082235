// How the page puts the rules' answers into words.
import unicode
import ./blockage { Flow, Report }
import ./sewer { Span }
import ./shortlist { Cover, Filters }
import ./survey { sites }
import ./town { network }

// A buried junction has no name that anyone would know, so it goes by a house that drains into it.
pub fn place(point: Size) -> Text {
  match sites[point].kind {
    :station => "the pumping station"
    :junction if town.properties.first_where(it => network.lower_end(it) == point) is some(house) =>
      "the junction by {town.name(house)}"
    else => town.name(point)
  }
}

// Says where the suspects are, given them from their downstream end.
pub fn extent(suspects: [Span]) -> Text {
  pipes = Set.of(suspects.map(span => span.pipe)).size.with_noun("pipe", "pipes")
  runs = network.runs(suspects).reversed().map(run => ends(run))
  if runs is [only] { return "{pipes}, {only}" }
  "{pipes}, in {runs.size} separate runs: {runs[..runs.size - 1].join(", ")}, and {runs[runs.size - 1]}"
}

fn ends(run: [Span]) -> Text {
  (top, bottom) = (run[run.size - 1], run[0])
  "from {place_along(top.pipe, top.from)} down to {place_along(bottom.pipe, bottom.to)}"
}

fn place_along(pipe: Size, metres: Int) -> Text {
  if metres == 0 { return place(pipe) }
  if metres == network.length(pipe) { return place(network.lower_end(pipe)) }
  "{metres} m below {place(pipe)}"
}

pub fn flow(seen: Flow) -> Str {
  if seen == :backing_up { "backing up" } else { "running freely" }
}

// A site has one tick at most, but a cover can have several jets.
pub fn name(report: Report) -> Text {
  site = town.name(report.point)
  if report.finding is :met_nothing(jet) { "the {jet.length} m jet from {site}" } else { site }
}

// What a report says of its site.
pub fn finding(report: Report) -> Text {
  match report.finding {
    :saw(seen) => flow(seen)
    :met_nothing(jet) => "jet of {jet.length} m met nothing"
  }
}

pub fn depth(centimetres: Int) -> Text { "{(F64(centimetres) / 100.0).to_fixed(1)} m" }

// Says what it takes to work at a cover.
pub fn access(cover: Cover) -> Text {
  land = if cover.is_private { ", private land" } else { "" }
  "{sites[cover.point].street.label}: {depth(cover.depth_cm)} deep, {unicode.lower(cover.traffic.label)}{land}"
}

pub fn objections(cover: Cover, filters: Filters) -> Text {
  reasons = shortlist.objections(cover, filters).map(objection => match objection {
    :too_deep => "{depth(cover.depth_cm)} deep"
    :too_busy => unicode.lower(cover.traffic.label)
    :private_land => "private land"
  })

  reasons.join(", ")
}

// logbook.stet proves that a clash of ticks has one point that runs freely, and one or two backups.
pub fn why_they_clash(clash: [Report]) -> Text {
  backups = names(clash.filter(report => report.flow() == :backing_up))
  free = names(clash.filter(report => report.flow() == :running_freely))
  jets = names(clash.filter(report => report.is_jet()))
  cause = match clash.count(report => report.flow() == :backing_up) {
    0 => return "Between them, these reports rule out every metre of the sewer."
    1 => "{backups} is backing up, so the blockage is downstream of it."
    else => "{backups} are backing up, so the blockage is downstream of both."
  }

  if jets.is_empty() {
    return "{cause} But {free} runs freely through all of those pipes."
  }

  if free.is_empty() { return "{cause} But {jets} went through all of those pipes." }
  "{cause} But {free} runs freely through some of those pipes, and {jets} went through the rest."
}

fn names(reports: [Report]) -> Text {
  found = reports.map(name)
  if found.size < 2 { return found.join("") }
  "{found[..found.size - 1].join(", ")} and {found[found.size - 1]}"
}

expect extent([network.whole(town.point("M1"))]) == "1 pipe, from M1 down to the pumping station"

expect extent(["M13", "J7"].map(site => network.whole(town.point(site))))
  == "2 pipes, from the junction by 4 Orchard Road down to the junction by 2 Orchard Road"

expect extent([(20, 29), (9, 12), (0, 5)].map(((from, to)) => Span {
  pipe: town.point("M12"),
  from,
  to,
}))
  == "1 pipe, in 3 separate runs: from M12 down to 5 m below M12, from 9 m below M12 down to 12 m below M12, and from 20 m below M12 down to M4"
