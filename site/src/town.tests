test "no two sites share a name" {
  for index, site in sites { expect point(site.name) == index }
}

test "every pipe runs downhill" {
  for pipe in points[1..] {
    expect sites[pipe].depth_cm < sites[network.lower_end(pipe)].depth_cm
  }
}

test "a pipe is as long as it looks on the map" {
  expect network.length(point("M1")) == 29  // It goes 58 units across and 64 down.
  expect network.length(point("M5")) == 43  // It goes 124 units across and 40 up.
}

// The page counts on these. Backups alone never conflict, and nor do covers that run freely.
test "one pipe takes all the water, and nothing drains into a property" {
  for start in points[1..] {
    expect network.drains_through(start, point("M1"))
    expect not is_property(network.lower_end(start))
  }
}

test "a cover takes its traffic and its owner from its street" {
  expect covers.size == 27
  expect cover_at(point("M17"))
    == Cover { point: point("M17"), depth_cm: 160, traffic: :off_road, is_private: true }
  expect cover_at(point("J1")) is none
}

test "a pipe's first metre is at its top" {
  at = spot_in(point("M1"), 1)
  expect (at.x.round(), at.y.round()) == (821.0, 495.0)
}
