import ./samples { fork }

fn pipes_below(point: Size) -> List<Int> {
  List.filled_by(8, pipe => pipe).filter(pipe => fork().drains_through(point, pipe))
}

test "water goes through each pipe between its point and the outfall, and no other" {
  expect pipes_below(6) == [1, 2, 3, 6]
  expect pipes_below(4) == [1, 2, 4]
  expect pipes_below(outfall) == []
}

expect fork().total_length([1, 3, 7]) == 65
