// What's above ground on the map, apart from the buildings. None of it affects the answer.

const high_street = "M-20 328L250 352L508 364Q650 372 756 408T1020 452"
const river = "M640 720C740 640 850 640 920 580S990 520 1060 512"

const lanes: List<Literal> = [
  "M250 352L224 152L92 109",
  "M508 364L520 164L525 36",
  "M520 164L628 146L750 112",
  "M756 408L774 318L782 292",
  "M378 446L358 604",
  "M636 378L624 500",
  "M756 408L862 541",
]

const footpaths: List<Literal> = ["M360 586L244 572L-10 520", "M224 152L262 108"]

const private_plots: List<Literal> = [
  "M236 28H412V96L300 126L240 100Z",
  "M334 156L384 112H440L446 304H338Z",
  "M770 212L812 152H952L972 364L872 366L846 296L772 280Z",
  "M506 520L600 510L660 534L640 648H500Z",
]

const trees: List<(Int, Int, Int)> = [
  (36, 48, 16), (58, 34, 11), (40, 212, 15), (64, 232, 19), (96, 220, 12), (196, 40, 13),
  (620, 44, 15), (648, 32, 10), (626, 262, 17), (654, 280, 12), (678, 248, 14),
  (846, 56, 19), (880, 84, 13), (904, 48, 15), (952, 92, 18), (44, 440, 16), (72, 456, 11),
  (246, 440, 15), (274, 462, 11), (40, 618, 17), (268, 630, 14), (496, 488, 12),
  (700, 596, 14), (930, 492, 13), (904, 480, 9),
]

data Label { text: Text, x: Int, y: Int, tilt: Int = 0 }

const labels: List<Label> = [
  Label { text: "High Street", x: 372, y: 358, tilt: 3 },
  Label { text: "High Street", x: 906, y: 444, tilt: 7 },
  Label { text: "Market Sq", x: 330, y: 430 },
  Label { text: "Church Ln", x: 292, y: 310 },
  Label { text: "Glebe Cl", x: 52, y: 96, tilt: 18 },
  Label { text: "Churchyard", x: 280, y: 42 },
  Label { text: "Orchard Rd", x: 524, y: 20 },
  Label { text: "Pippin Cl", x: 748, y: 150, tilt: -16 },
  Label { text: "Tanners Yd", x: 372, y: 230 },
  Label { text: "Malt Ln", x: 796, y: 368 },
  Label { text: "Brewery Yard", x: 906, y: 234 },
  Label { text: "Mill Rd", x: 350, y: 630 },
  Label { text: "Weir Walk", x: 48, y: 512, tilt: 12 },
  Label { text: "School Ln", x: 580, y: 456 },
  Label { text: "Playground", x: 552, y: 636 },
  Label { text: "Wharf Ln", x: 866, y: 504 },
]

pub view Scenery() {
  <g aria-hidden="true">
    <pattern
      id="hatching"
      width="9"
      height="9"
      patternUnits="userSpaceOnUse"
      patternTransform="rotate(45)"
    >
      <path class="hatch" d="M1 0V9"/>
    </pattern>
    <path class="river" d={river}/>
    for i, plot in private_plots key i { <path class="plot" d={plot}/> }
    for i, footpath in footpaths key i { <path class="footpath" d={footpath}/> }
    <path class="square" d="M290 360L436 368L430 454L296 446Z"/>
    for i, lane in lanes key i { <path class="lane" d={lane}/> }
    <path class="kerb" d={high_street}/>
    <path class="main-road" d={high_street}/>
    for i, (x, y, radius) in trees key i { <circle class="tree" cx={x} cy={y} r={radius}/> }
    for i, label in labels key i {
      <text transform="translate({label.x} {label.y}) rotate({label.tilt})">{label.text}</text>
    }
  </g>
}
