import ./samples { backup, fork, free, grown, reports_on }

test "one backup makes a suspect of each pipe from there to the outfall" {
  expect suspect_pipes(fork(), [backup(5)]) == [1, 2, 3, 5]
}

test "backups on two branches leave only the pipes that they share" {
  expect suspect_pipes(fork(), [backup(5), backup(6)]) == [1, 2, 3]
  expect suspect_pipes(fork(), [backup(5), backup(7)]) == [1, 2]
}

test "a point that runs freely clears its own way out, even from another branch" {
  expect suspect_pipes(fork(), [backup(5), free(1)]) == [2, 3, 5]
  expect suspect_pipes(fork(), [backup(5), free(4)]) == [3, 5]
  expect suspect_pipes(fork(), [backup(5), free(6)]) == [5]
}

test "nothing is left when the reports can't all be true" {
  expect suspect_pipes(fork(), [backup(5), backup(7), free(2)]) == []
}

// The model pours water down from each report, and crosses pipes off as it goes.
test "the suspects match a plain model" (shape: [(u8, u8)], seen: [(u8, Flow)]) {
  network = grown(shape)
  reports = reports_on(network, seen)
  var left = List.filled_by(network.size() - 1, index => Size(index + 1))
  for report in reports {
    var passed = List<Size>(), at = report.point
    while at != 0 {
      passed.push(at)
      at = network.lower_end(at)
    }

    left.retain(pipe => passed.has(pipe) == (report.flow() == :backing_up))
  }

  expect suspects(network, reports) == left.map(pipe => network.whole(pipe))
}
