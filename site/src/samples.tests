// Sewers for the tests of the rules.
import ./blockage { Flow, Report }
import ./jets
import ./sewer { Sewer, Span }
import ./shortlist { Cover }

//   5 ─8─┐
//        3 ─20─┐
//   6 ─6─┘     2 ─30─ 1 ─40─ 0
//   7 ─5─ 4 ─25┘
pub fn fork() -> Sewer {
  var network = Sewer()
  pipes: List<(Size, u16)> = [(0, 40), (1, 30), (2, 20), (2, 25), (3, 8), (3, 6), (4, 5)]
  for (into, metres) in pipes { network.add(into, metres) }
  network
}

// The whole of each of these pipes of `fork`.
pub fn whole(pipes: [Size]) -> List<Span> { pipes.map(pipe => fork().whole(pipe)) }

// Makes a sewer of any shape from generated numbers.
pub fn grown(shape: [(u8, u8)]) -> Sewer {
  var network = Sewer()
  for (into, metres) in shape[..min(shape.size, 14)] {
    network.add(Size(into) % network.size(), u16(metres % 40 + 1))
  }

  network
}

pub fn backup(point: Size) -> Report { blockage.tick(point, :backing_up) }

pub fn free(point: Size) -> Report { blockage.tick(point, :running_freely) }

// These reports about `fork`, and then a jet that met nothing.
pub fn then_missed(reports: [Report], cover: Size, length: Int) -> List<Report> {
  jet = jets.missed(fork(), blockage.suspects(fork(), reports), cover, length)
  reports + [jet else panic("this jet reaches no suspect")]
}

// Makes reports about that sewer from generated numbers.
pub fn reports_on(network: Sewer, seen: [(u8, Flow)]) -> List<Report> {
  seen[..min(seen.size, 8)].map(
    ((point, flow)) => blockage.tick(Size(point) % network.size(), flow)
  )
}

// The covers of `fork`.
pub const covers: List<Cover> = [
  Cover { point: 1, depth_cm: 400, traffic: :quiet_road, is_private: false },
  Cover { point: 2, depth_cm: 300, traffic: :main_road, is_private: false },
  Cover { point: 3, depth_cm: 200, traffic: :off_road, is_private: true },
  Cover { point: 4, depth_cm: 150, traffic: :off_road, is_private: false },
]
