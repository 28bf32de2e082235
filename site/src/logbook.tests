import ./examples { Example }
import ./town { point }
import ./words

fn orchard() -> Logbook { Logbook { ticks: Example.orchard_road.ticks() } }

fn Logbook.jet(edit self, cover: Str, length: Hose) {
  expect @record_jet(@suspects(), point(cover), length)
}

fn Logbook.entries(self) -> List<Text> {
  @reports().map(it => if it.is_jet() { "jet {town.name(it.point)}" } else { town.name(it.point) })
}

fn Logbook.metres(self) -> Int { sewer.total_length(@suspects()) }

test "a jet keeps its turn as the ticks round it come and go" {
  var book = orchard()
  book.jet("M3", 10)
  book.set_tick(point("M13"), :backing_up)
  book.jet("M12", 10)
  book.jet("M3", 20)
  book.set_tick(point("6 Orchard Road"), none)
  book.set_tick(point("M3"), :running_freely)
  expect book.entries() == ["4 Pippin Close", "jet M3", "M13", "jet M12", "jet M3", "M3"]
  book.take_back(book.reports()[1])
  expect book.entries() == ["4 Pippin Close", "M13", "jet M12", "jet M3", "M3"]
}

type Change = tick(u8, Flow) | jet(u8, u8) | take_back(u8)

test "the reports are in the order of a plain list" (changes: List<Change>) {
  covers = ["M2", "M3", "M4", "M12", "M13"].map(name => point(name))
  var book = orchard(), expected = orchard().reports()
  for change in changes[..min(changes.size, 30)] {
    match change {
      :tick(at, flow) => {
        book.set_tick(covers[at % 5], flow)
        expected.retain(it => it.is_jet() or it.point != covers[at % 5])
        expected.push(blockage.tick(covers[at % 5], flow))
      }
      :jet(at, length) => {
        suspects = findings.verdict(network, expected).suspects()
        miss = jets.missed(network, suspects, covers[at % 5], length % 30)
        expect book.record_jet(suspects, covers[at % 5], length % 30) == (miss is not none)
        if miss is some(report) { expected.push(copy report) }
      }
      :take_back(at) => if expected.size > 1 { book.take_back(expected.remove(at % expected.size)) }
    }

    expect book.reports() == expected
  }
}

test "a jet rules out only what the crew was shown and is suspect still" {
  shown = orchard().suspects()
  var book = orchard()
  book.set_tick(point("M3"), none)
  expect book.record_jet(shown, point("M3"), 40) and book.metres() == 176
  expect not book.record_jet(shown, point("M3"), 40) and book.jets.size == 1
}

test "a saved jet that doesn't fit the village is left out, and so is a repeat" {
  span = SavedSpan { pipe: "M4", from: 0, to: 21 }
  good = SavedJet { cover: "M4", length: 21, ruled_out: [span], ticks_before: 99 }
  bad = each(
    good,
    SavedJet { ..good, cover: each("M99", "School") },
    SavedJet { ..good, length: each(0, 1000) },
    SavedJet { ..good, ruled_out: [] },
    SavedJet { ..good, ruled_out: [SavedSpan { ..span, to: each(0, 22) }] },
    SavedJet { ..good, length: 30, ruled_out: [span, SavedSpan { ..span, pipe: "M99" }] },
  )

  book = Logbook { ..orchard(), jets: [good, bad] }
  expect book.entries()[3..] == ["jet M4"] and book.metres() == 89
}

test "jets that have been through the whole village clash by themselves" {
  var book = Logbook { ticks: Map() }
  for property in town.properties {
    book.set_tick(property, :backing_up)
    book.jet("M1", 999)
    book.set_tick(property, none)
  }

  [clash] = conflict.clashes(network, book.reports()) else panic("there should be one clash")
  expect clash.size == 48
  expect words.why_they_clash(clash)
    == "Between them, these reports rule out every metre of the sewer."
}
