import ./blockage { suspects }
import ./samples { backup, fork, free, then_missed }

fn left(reports: [Report]) -> List<(Int, Int, Int)> {
  suspects(fork(), reports).map(span => (Int(span.pipe), span.from, span.to))
}

test "a jet rules out the suspects within its length, each way" {
  expect left(then_missed([backup(5)], 2, 22)) == [(1, 0, 40), (2, 22, 30), (5, 0, 6)]
  expect left(then_missed([backup(5), free(1)], 4, 26)) == [(2, 1, 30), (3, 0, 19), (5, 0, 8)]
}

test "a jet doesn't rule out what wasn't suspect at the time" {
  jet = then_missed([backup(3), free(2)], 2, 15)[2]
  expect left([backup(3), jet]) == [(1, 0, 40), (2, 0, 30), (3, 0, 5)]
}

test "taking back the first of two jets leaves the metres that only it ruled out" {
  second = then_missed(then_missed([backup(2), free(1)], 2, 5), 2, 12)[3]
  expect left([backup(2), free(1), second]) == [(2, 12, 30), (2, 0, 5)]
}

test "a jet that reaches no suspect is no report" {
  pipe_three = suspects(fork(), [backup(3), free(2)])
  expect missed(fork(), pipe_three, 4, 25) is none and missed(fork(), pipe_three, 3, 0) is none
}

test "a length is rounded down, and has to be from 1 to the hose's" {
  for (typed, length) in [("1", 1), (" 40 ", 40), ("10.5", 10), ("40.99", 40), ("7.", 7)] {
    expect read_length(typed, 40) == length
  }

  for typed in ["", "0", "0.9", ".5", "41", "-3", "1e1", "1.5e1", "1,000", "ten", "9".repeat(30)] {
    expect read_length(typed, 40) is none
  }
}
