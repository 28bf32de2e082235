// Call-outs that are ready made, to show what the page does.
import ./ticks { Ticks }

pub table Example | title: Str {
  orchard_road    | "Two calls from the orchard"
  one_house       | "One house at the top of the hill"
  weir_walk       | "Weir Walk is flooding"
  conflict        | "Reports that don't add up"
}

pub fn Example.ticks(self) -> Ticks {
  match self {
    :orchard_road => ticks.of(["4 Pippin Close", "6 Orchard Road"], ["M3"])
    :one_house => ticks.of(["3 Glebe Close"], [])
    :weir_walk => ticks.of(["4 Weir Walk", "3 Weir Walk", "1 Weir Walk"], ["M7"])
    :conflict => ticks.of(["2 Church Lane", "The Mill"], ["M19", "M7"])
  }
}
