// Sewers for the tests of the rules.
import ./sewer { Sewer }

//   5 ─8─┐
//        3 ─20─┐
//   6 ─6─┘     2 ─30─ 1 ─40─ 0
//   7 ─5─ 4 ─25┘
pub fn fork() -> Sewer {
  var network = Sewer()
  pipes: List<(Size, u16)> = [(0, 40), (1, 30), (2, 20), (2, 25), (3, 8), (3, 6), (4, 5)]
  for (into, metres) in pipes { network.add(into, metres) }
  network
}
