import ./blockage { Flow }
import ./samples { backup, fork, free, grown, reports_on, then_missed }

test "reports that agree have no clash" {
  expect clashes(fork(), []).is_empty()
  expect clashes(fork(), [backup(5), backup(7), free(1)]).is_empty()
}

test "a point can't run freely into one that's backing up" {
  expect clashes(fork(), [backup(2), free(1), free(5)]) == [[backup(2), free(5)]]
}

test "three reports can clash although any two of them agree" {
  reports = [backup(5), free(1), backup(7), free(2)]
  expect clashes(fork(), reports) == [[backup(5), backup(7), free(2)]]
}

// The page has no words for this, so the village is proved to have one pipe that takes everything.
test "backups clash by themselves in a sewer that has two ways to the outfall" {
  var network = fork()
  network.add(0, 10)
  expect clashes(network, [backup(5), backup(8)]) == [[backup(5), backup(8)]]
}

test "separate conflicts are each named" {
  expect clashes(fork(), [backup(3), free(5), backup(4), free(7)])
    == [[backup(4), free(7)], [backup(3), free(5)]]
}

test "taking back one of two like reports doesn't settle a conflict" {
  reports = [backup(5), backup(6), backup(7), free(2)]
  expect reports.filter(report => settles_it(fork(), reports, report)) == [backup(7), free(2)]
}

test "a report that clashes in the same way is a stand-in, and a bystander isn't" {
  reports = [backup(5), free(1), backup(6), backup(7), free(2)]
  clash: List<Report> = [backup(6), backup(7), free(2)]
  expect stand_ins(fork(), reports, [clash], clash) == [backup(5)]
}

test "a report that's named in another clash isn't a stand-in too" {
  reports = [backup(1), backup(2), free(3), free(5), free(6)]
  found = clashes(fork(), reports)
  expect found == [[backup(2), free(6)], [backup(1), free(5)]]
  for clash in found { expect stand_ins(fork(), reports, found, clash) == [free(3)] }
}

test "jets that leave no metre clash with the ticks that point there" {
  reports = then_missed(then_missed([backup(2), backup(5), free(1)], 2, 12), 1, 18)
  expect clashes(fork(), reports) == [[backup(2)] + reports[2..]]
  expect all_in_conflict(fork(), reports) == [backup(2)] + reports[2..]
}

test "a jet that leaves a metre has no part in a clash of ticks" {
  reports = then_missed([backup(2), free(1)], 2, 29) + [free(4)]
  expect all_in_conflict(fork(), reports) == [backup(2), free(4)]
}

test "the search ends, and names no report twice" (shape: [(u8, u8)], seen: [(u8, Flow)]) {
  network = grown([(u8(0), u8(9))] + shape)
  named = clashes(network, reports_on(network, seen)).map(clash => Set.of(clash))
  for report in reports_on(network, seen) { expect named.count(clash => clash.has(report)) <= 1 }
}
