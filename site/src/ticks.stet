// What the crew has ticked, as it's saved. Sites go by name, so a change to the survey can't move a
// tick to another site.
import ./blockage { Flow, Report }
import ./town

pub type Ticks = Map<Text, Flow>

// A site that's ticked again counts as the newest report.
pub fn set(edit ticks: Ticks, point: Size, flow: Flow?) {
  claim ticks.get(town.name(point)) == flow
  claim every name: Text {
    name == town.name(point) or ticks.get(name) == (old ticks).get(name)
  }

  name = town.name(point)
  ticks.retain((other, _) => other != name)
  if flow is some(seen) { ticks[name] = seen }
}

// Saved ticks may have been written by hand, so this leaves out any that the page couldn't make.
pub fn reports(ticks: Ticks) -> List<Report> {
  claim result.all_distinct(report => report.point)
  claim every report in result {
    report.flow() is some(flow)
      and town.can_be_seen(report.point, flow)
      and ticks.get(town.name(report.point)) == flow
  }

  claim every name, flow in ticks {
    if town.find(name) is some(point) and town.can_be_seen(point, flow) {
      result.has(blockage.tick(point, flow))
    }
  }

  var found = List<Report>()
  for name, flow in ticks {
    invariant every report in found { not _rest.has(town.name(report.point)) }

    point = town.find(name) else continue
    if town.can_be_seen(point, flow) { found.push(blockage.tick(point, flow)) }
  }

  found
}

pub fn of(backing_up: [Str], running_freely: [Str]) -> Ticks {
  var ticks = Map<Text, Flow>()
  for name in backing_up { set(edit ticks, town.point(name), :backing_up) }
  for name in running_freely { set(edit ticks, town.point(name), :running_freely) }
  ticks
}

test "ticks that the page couldn't have made are left out" {
  var ticks = of(["School", "J1", "Pumping station"], ["M2", "Brewery"])
  ticks["M99"] = :backing_up
  expect reports(ticks).map(report => town.name(report.point)) == ["School", "M2"]
}
