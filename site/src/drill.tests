import ./samples { backup, fork, free, then_missed }

fn in_pipe_two() -> Drill { Drill(fork(), Place { pipe: 2, metre: 10 }, [5]) }

fn clears(cover: Size, hose: Hose) -> Bool {
  var drill = in_pipe_two()
  drill.jet(cover, hose)
  drill.is_cleared
}

test "a cover shows the truth, and counts once however often it's used" {
  var drill = in_pipe_two()
  for cover in [1, 4, 1] { drill.lift(cover) }
  drill.jet(4, 5)
  expect drill.reports == [backup(5), free(1), backup(4)] and drill.lifted == [1, 4]
  expect drill.found() is none
}

test "the hose has to get as far as the blockage itself, from either end" {
  expect clears(2, 10) and not clears(2, 9)
  expect clears(1, 21) and not clears(1, 20)
  expect clears(4, 35) and not clears(4, 34)
}

test "nothing more is lifted once it's cleared" {
  var drill = in_pipe_two()
  drill.jet(2, 40)
  drill.jet(4, 1)
  expect drill.lifted == [2] and drill.found() == Place { pipe: 2, metre: 10 }
}

// Cover 2 is backing up, so by the time it's jetted, the pipes above it aren't suspect.
test "a miss is recorded after what the lift shows, unless it rules nothing out" {
  var drill = in_pipe_two()
  for hose in [9, 9, 5] { drill.jet(2, hose) }
  expect drill.reports == then_missed([backup(5), backup(2)], 2, 9)
  expect blockage.jetted(drill.reports) == [Span { pipe: 2, from: 0, to: 9 }]
}
