// How the page puts the rules' answers into words.
import ./survey { sites }
import ./town { network }

// A buried junction has no name that anyone would know, so it goes by a house that drains into it.
pub fn place(point: Size) -> Text {
  match sites[point].kind {
    :station => "the pumping station"
    :junction if town.properties.first_where(it => network.lower_end(it) == point) is some(house) =>
      "the junction by {town.name(house)}"
    else => town.name(point)
  }
}

// Says where a run of pipes is, given them from its downstream end.
pub fn extent(run: [Size]) -> Text {
  (top, bottom) = (run[run.size - 1], network.lower_end(run[0]))
  "{run.size.with_noun("pipe", "pipes")}, from {place(top)} down to {place(bottom)}"
}

expect extent([town.point("M1")]) == "1 pipe, from M1 down to the pumping station"

expect extent([town.point("M13"), town.point("J7")])
  == "2 pipes, from the junction by 4 Orchard Road down to the junction by 2 Orchard Road"
