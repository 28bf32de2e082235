import ./drill { Drill }
import ./model
import ./reach { Hose }
import ./samples { backup, covers, fork, free, then_missed }
import ./sewer { Place }
import ./shortlist { Filters }
import ./town

fn advised(reports: [Report], hose: Hose, filters: Filters = Filters {}) -> Text {
  suspects = blockage.suspects(fork(), reports)
  listed = shortlist.shortlist(fork(), covers, suspects, hose, filters, [])
  match advise(fork(), reports, suspects, listed) {
    some(:jet(it)) => "jet {it.cover.point}"
    some(:look(it, left)) =>
      "look {it.cover.point}: {left.if_backing_up} or {left.if_running_freely}"
    some(:jet_part(it, some(second))) => "jet {it.cover.point} then {second.cover.point}"
    some(:jet_part(it, none)) => "jet {it.cover.point} in part"
    none => "nothing"
  }
}

test "the look that splits the suspects most evenly comes first" {
  expect advised([backup(5)], 20) == "look 1: 40 or 58"
  expect advised([backup(5)], 20, Filters { deepest_cm: 300 }) == "look 2: 70 or 28"
}

test "one lift is advised as soon as the hose reaches everything" {
  expect advised([backup(5)], 57) == "look 1: 40 or 58"
  expect advised([backup(5)], 58) == "jet 1"
}

test "a cover that's already up beats an easier one, and a dry one beats a flooded one" {
  expect advised([backup(5), backup(6), free(4)], 99) == "jet 4"
  expect advised([backup(3), free(2)], 99) == "jet 2"
  expect advised([backup(2), backup(5), backup(7)], 99) == "jet 2"
}

test "a pipe that's too long for the hose is jetted from both ends, if they meet" {
  expect advised([backup(2), free(1)], 15) == "jet 1 then 2"
  expect advised([backup(2), free(1)], 14) == "jet 1 in part"
}

test "two covers that are up are used before a third is lifted" {
  expect advised([backup(3), free(1)], 30) == "jet 1 then 3"
  expect advised([backup(5), backup(6), free(1)], 30) == "jet 2"
}

test "of two covers that are needed, the one that's up goes first" {
  expect advised([backup(5), backup(6), free(2)], 12) == "jet 2 then 3"
}

test "two hoses that come in from the same end don't add up" {
  expect advised([backup(1)], 39, Filters {}) == "jet 1 in part"
}

test "a jetted cover is up, so it's used before an easier one is lifted" {
  expect advised([backup(5)], 99) == "jet 4"
  expect advised(then_missed([backup(5)], 2, 1), 99) == "jet 2"
}

test "a cover that runs freely is the drier one, even if it was jetted first" {
  expect advised(then_missed([backup(3)], 2, 1) + [free(2)], 99) == "jet 2"
}

// Covers 2 and 4 split the suspects in the same place, and 2 comes first on the shortlist.
test "a jetted cover wins a tie for a look" {
  shallow = Filters { deepest_cm: 300 }
  expect advised([backup(5)], 30, shallow) == "look 2: 70 or 28"
  expect advised(then_missed([backup(5)], 4, 26), 30, shallow) == "look 4: 69 or 27"
}

test "two hoses only have to meet across the metres that are left" {
  reports = then_missed([backup(2), free(1)], 2, 20)
  expect advised(reports, 10) == "jet 1" and advised(reports, 9) == "jet 1 in part"

  // That leaves the top 5 m and the bottom 10 m.
  middle = then_missed(then_missed([backup(2), free(1)], 2, 5), 2, 20)[3]
  expect advised([backup(2), free(1), middle], 10) == "jet 1 then 2"
}

expect advised([backup(5)], 0) == "nothing"

// For each caller, this plays a drill for the first and last metre of every pipe below it.
test "a crew that follows the advice with a 40 m hose clears any blockage in four lifts" {
  set_time_limit(120s)
  network = town.network
  expect town.points[1..].all(pipe => town.properties.any(it => network.drains_through(it, pipe)))
  caller = town.properties[each(0..town.properties.size)]
  for pipe in town.points.filter(it => network.drains_through(caller, it)) {
    for metre in [1, network.length(pipe)] {
      var practice = Drill(network, Place { pipe, metre }, [caller])
      for _ in 0..5 { follow_advice(edit practice) }
      expect practice.is_cleared and practice.lifted.size <= 4
    }
  }
}

fn follow_advice(edit practice: Drill) {
  suspects = blockage.suspects(town.network, practice.reports)
  listed = shortlist.shortlist(town.network, town.covers, suspects, 40, Filters {}, [])
  match advise(town.network, practice.reports, suspects, listed) else panic("nothing is in reach") {
    :look(it, _) => practice.lift(it.cover.point)
    :jet(it) | :jet_part(it, none) => practice.jet(it.cover.point, 40)
    :jet_part(first, some(second)) => for it in [first, second] { practice.jet(it.cover.point, 40) }
  }
}

test "a crew that records each miss gets to any blockage that an allowed cover reaches" (
  choices: (u8, u8, u8),
  length: u8,
  filters: Filters,
  has_filters: Bool,
) {
  set_time_limit(120s)
  (network, hose) = (town.network, Int(length % 64))
  limits = if has_filters { filters } else { Filters {} }
  caller = town.properties[choices.0 % town.properties.size]
  pipe = model.way_out(caller)[choices.1 % model.way_out(caller).size]
  metre = 1 + choices.2 % network.length(pipe)

  var practice = Drill(network, Place { pipe, metre }, [caller])
  while not practice.is_cleared {
    before = practice.reports.size
    suspects = blockage.suspects(network, practice.reports)
    listed = shortlist.shortlist(network, town.covers, suspects, hose, limits, [])
    step = advise(network, practice.reports, suspects, listed) else break
    cover = step.candidate().cover.point
    if step is :look(_, _) { practice.lift(cover) } else { practice.jet(cover, hose) }
    expect practice.is_cleared or practice.reports.size > before
  }

  allowed = town.covers.filter(cover => cover.passes(limits))
  expect practice.is_cleared
    == allowed.any(it => model.hose_needed(it.point, model.metres_of(pipe))[metre - 1] <= hose)
}
