import ./samples { backup, fork, free, grown, reports_on, then_missed }

fn states(reports: [Report]) -> List<PipeState> {
  List.filled_by(7, index => pipe_state(fork(), reports, verdict(fork(), reports), index + 1))
}

test "there's nothing to look for until something backs up" {
  expect verdict(fork(), []) == :no_backups
  expect verdict(fork(), [free(5), free(6), free(7)]) == :no_backups
}

test "pipes are backed up above the suspects, and clear below them" {
  expect states([backup(5), backup(6), free(1)])
    == [:clear, :suspect, :suspect, :unknown, :backed_up, :backed_up, :unknown]
}

test "a pipe is suspect until all of it has been jetted" {
  expect states(then_missed([backup(3), free(1)], 2, 20))[..3] == [:clear, :suspect, :jetted]
}

test "in a conflict, the pipes that both sides speak for are disputed" {
  expect states([backup(5), backup(7), free(6)])
    == [:disputed, :disputed, :clear, :backed_up, :backed_up, :clear, :backed_up]
}

test "the suspects are one unbroken run" (shape: [(u8, u8)], seen: [(u8, Flow)]) {
  network = grown([(u8(0), u8(9))] + shape)
  run = verdict(network, reports_on(network, seen)).suspects()
  for i in 1..run.size { expect network.lower_end(run[i].pipe) == run[i - 1].pipe }
}
