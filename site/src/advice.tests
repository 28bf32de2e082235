import ./reach { Hose }
import ./samples { backup, covers, fork, free }
import ./shortlist { Filters }

fn advised(reports: [Report], hose: Hose, filters: Filters = Filters {}) -> Text {
  suspects = blockage.suspects(fork(), reports)
  listed = shortlist.shortlist(fork(), covers, suspects, hose, filters)
  match advise(fork(), reports, suspects, listed) {
    some(:jet(it)) => "jet {it.cover.point}"
    some(:look(it, left)) =>
      "look {it.cover.point}: {left.if_backing_up} or {left.if_running_freely}"
    some(:jet_part(it, some(second))) => "jet {it.cover.point} then {second.cover.point}"
    some(:jet_part(it, none)) => "jet {it.cover.point} in part"
    none => "nothing"
  }
}

test "the look that splits the suspects most evenly comes first" {
  expect advised([backup(5)], 20) == "look 1: 40 or 58"
  expect advised([backup(5)], 20, Filters { deepest_cm: 300 }) == "look 2: 70 or 28"
}

test "one lift is advised as soon as the hose reaches everything" {
  expect advised([backup(5)], 57) == "look 1: 40 or 58"
  expect advised([backup(5)], 58) == "jet 1"
}

test "a cover that's already up beats an easier one, and a dry one beats a flooded one" {
  expect advised([backup(5), backup(6), free(4)], 99) == "jet 4"
  expect advised([backup(3), free(2)], 99) == "jet 2"
  expect advised([backup(2), backup(5), backup(7)], 99) == "jet 2"
}

test "a pipe that's too long for the hose is jetted from both ends, if they meet" {
  expect advised([backup(2), free(1)], 15) == "jet 1 then 2"
  expect advised([backup(2), free(1)], 14) == "jet 1 in part"
}

test "two hoses that come in from the same end don't add up" {
  expect advised([backup(1)], 39, Filters {}) == "jet 1 in part"
}

expect advised([backup(5)], 0) == "nothing"
