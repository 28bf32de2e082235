import ./samples { fork, whole }

fn pipes_below(point: Size) -> List<Int> {
  List.filled_by(8, pipe => pipe).filter(pipe => fork().drains_through(point, pipe))
}

test "water goes through each pipe between its point and the outfall, and no other" {
  expect pipes_below(6) == [1, 2, 3, 6]
  expect pipes_below(4) == [1, 2, 4]
  expect pipes_below(outfall) == []
}

expect total_length(whole([1, 3, 7])) == 65
expect total_length([Span { pipe: 1, from: 0, to: 3 }, Span { pipe: 1, from: 30, to: 40 }]) == 13
