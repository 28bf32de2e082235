import ./samples { fork, grown, whole }

fn reached(cover: Size, pipes: [Size], hose: Hose) -> List<(Int, Int)> {
  stretches(fork(), cover, whole(pipes), hose)
    .map(stretch => (Int(stretch.span.pipe), stretch.metres))
}

test "the hose goes both ways from a cover, and stops partway along a pipe" {
  expect reached(2, [1, 2, 3, 5], 24) == [(2, 24), (3, 20), (5, 4)]
}

test "a hose from another branch spends its length on getting there" {
  expect reached(4, [2, 3, 5], 35) == [(2, 10), (3, 10)]
}

test "a hose that only touches a pipe's mouth doesn't reach it" {
  expect reached(4, [3], 25) == []
  expect reached(4, [3], 26) == [(3, 1)]
  expect reached(3, [3], 0) == []
}

test "a hose spends its length on the part of a pipe that comes before a span" {
  span = Span { pipe: 2, from: 4, to: 20 }
  expect stretch_into(fork(), 2, span, 4) is none and stretch_into(fork(), 1, span, 10) is none
  expect stretch_into(fork(), 2, span, 9)?.reached() == Span { ..span, to: 9 }
  expect stretch_into(fork(), 1, span, 13)?.reached() == Span { ..span, from: 17 }
  expect stretch_into(fork(), 4, span, 99).map(it => (it.away, it.run())) == some((29, 45))
}

// The model knows nothing of routes. It spreads out from the cover until no distance gets shorter.
test "the reach matches a plain model" (shape: [(u8, u8)], at: u8, hose: u8) {
  network = grown(shape)
  cover = Size(at) % network.size()
  var away = List.filled(network.size(), 100_000)
  away[cover] = 0
  for _ in 0..network.size() {
    for pipe in 1..network.size() {
      lower = network.lower_end(pipe)
      away[pipe] = min(away[pipe], away[lower] + network.length(pipe))
      away[lower] = min(away[lower], away[pipe] + network.length(pipe))
    }
  }

  for pipe in 1..network.size() {
    var expected = 0
    for metre in 1..=network.length(pipe) {
      if min(away[pipe], away[network.lower_end(pipe)]) + metre <= hose { expected += 1 }
    }

    expect (stretch_into(network, cover, network.whole(pipe), hose)?.metres else 0) == expected
  }
}
