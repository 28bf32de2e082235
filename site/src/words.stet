// How the page puts the rules' answers into words.
import unicode
import ./blockage { Flow, Report }
import ./shortlist { Cover, Filters }
import ./survey { sites }
import ./town { network }

// A buried junction has no name that anyone would know, so it goes by a house that drains into it.
pub fn place(point: Size) -> Text {
  match sites[point].kind {
    :station => "the pumping station"
    :junction if town.properties.first_where(it => network.lower_end(it) == point) is some(house) =>
      "the junction by {town.name(house)}"
    else => town.name(point)
  }
}

// Says where a run of pipes is, given them from its downstream end.
pub fn extent(run: [Size]) -> Text {
  (top, bottom) = (run[run.size - 1], network.lower_end(run[0]))
  "{run.size.with_noun("pipe", "pipes")}, from {place(top)} down to {place(bottom)}"
}

pub fn flow(seen: Flow) -> Str {
  if seen == :backing_up { "backing up" } else { "running freely" }
}

// A site has one tick at most, but a cover can have several jets.
pub fn name(report: Report) -> Text {
  site = town.name(report.point)
  if report.finding is :met_nothing(jet) { "the {jet.length} m jet from {site}" } else { site }
}

// What a report says of its site.
pub fn finding(report: Report) -> Text {
  match report.finding {
    :saw(seen) => flow(seen)
    :met_nothing(jet) => "jet of {jet.length} m met nothing"
  }
}

pub fn depth(centimetres: Int) -> Text { "{(F64(centimetres) / 100.0).to_fixed(1)} m" }

// Says what it takes to work at a cover.
pub fn access(cover: Cover) -> Text {
  land = if cover.is_private { ", private land" } else { "" }
  "{sites[cover.point].street.label}: {depth(cover.depth_cm)} deep, {unicode.lower(cover.traffic.label)}{land}"
}

pub fn objections(cover: Cover, filters: Filters) -> Text {
  reasons = shortlist.objections(cover, filters).map(objection => match objection {
    :too_deep => "{depth(cover.depth_cm)} deep"
    :too_busy => unicode.lower(cover.traffic.label)
    :private_land => "private land"
  })

  reasons.join(", ")
}

// logbook.stet proves that a clash of ticks has one point that runs freely, and one or two backups.
pub fn why_they_clash(clash: [Report]) -> Text {
  backups = names(clash, :backing_up)
  cause = if clash.count(report => report.flow() == :backing_up) == 1 {
    "{backups} is backing up, so the blockage is downstream of it."
  } else {
    "{backups} are backing up, so the blockage is downstream of both."
  }

  "{cause} But {names(clash, :running_freely)} runs freely through all of those pipes."
}

fn names(reports: [Report], seen: Flow) -> Text {
  reports
    .filter(report => report.flow() == seen)
    .map(report => town.name(report.point))
    .join(" and ")
}

expect extent([town.point("M1")]) == "1 pipe, from M1 down to the pumping station"

expect extent([town.point("M13"), town.point("J7")])
  == "2 pipes, from the junction by 4 Orchard Road down to the junction by 2 Orchard Road"
