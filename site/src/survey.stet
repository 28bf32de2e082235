// The survey of Nether Soaking, a village that's made up. Places are given in the map's units.
import ./shortlist { Traffic }

pub table Street | label: Str      | traffic: Traffic | is_private: Bool {
  high_street    | "High Street"   | :main_road       | false
  market_square  | "Market Square" | :off_road        | false
  church_lane    | "Church Lane"   | :quiet_road      | false
  glebe_close    | "Glebe Close"   | :quiet_road      | false
  churchyard     | "Churchyard"    | :off_road        | true
  orchard_road   | "Orchard Road"  | :quiet_road      | false
  pippin_close   | "Pippin Close"  | :quiet_road      | false
  tanners_yard   | "Tanners Yard"  | :off_road        | true
  malt_lane      | "Malt Lane"     | :quiet_road      | false
  brewery_yard   | "Brewery Yard"  | :off_road        | true
  mill_road      | "Mill Road"     | :quiet_road      | false
  weir_walk      | "Weir Walk"     | :off_road        | false
  school_lane    | "School Lane"   | :quiet_road      | false
  playground     | "Playground"    | :off_road        | true
  wharf_lane     | "Wharf Lane"    | :quiet_road      | false
}

// A junction is buried, so there's nothing there to lift or to look at.
pub type Kind = station | cover | junction | house | building

pub data Spot { x: F64, y: F64 }

pub fn Spot.toward(self, other: Spot, share: F64) -> Spot {
  Spot { x: @x + (other.x - @x) * share, y: @y + (other.y - @y) * share }
}

// `sign` is what's written on the map, and `into` is the name of the next site downstream.
pub data Site {
  kind: Kind,
  name: Text,
  sign: Text,
  street: Street,
  at: Spot,
  depth_cm: Int,
  into: Text,
}

const drain_depth_cm = 60

fn cover(number: Int, street: Street, x: F64, y: F64, depth_cm: Int, into: Str) -> Site {
  Site {
    kind: :cover,
    name: "M{number}",
    sign: "{number}",
    street,
    at: Spot { x, y },
    depth_cm,
    into,
  }
}

fn junction(number: Int, street: Street, x: F64, y: F64, depth_cm: Int, into: Str) -> Site {
  Site { ..cover(number, street, x, y, depth_cm, into), kind: :junction, name: "J{number}" }
}

fn house(number: Int, street: Street, x: F64, y: F64, into: Str) -> Site {
  Site {
    ..cover(number, street, x, y, drain_depth_cm, into),
    kind: :house,
    name: "{number} {street.label}",
  }
}

fn building(name: Str, street: Street, x: F64, y: F64, into: Str) -> Site {
  Site {
    kind: :building,
    name,
    sign: name,
    street,
    at: Spot { x, y },
    depth_cm: drain_depth_cm,
    into,
  }
}

// Each site comes after the one that it drains into.
pub const sites: List<Site> = [
  Site { ..building("Pumping station", :wharf_lane, 878, 558, ""), kind: :station, depth_cm: 470 },

  cover(1, :wharf_lane, 820, 494, 440, "Pumping station"),
  cover(2, :high_street, 756, 408, 410, "M1"),
  junction(1, :high_street, 696, 390, 395, "M2"),
  cover(3, :high_street, 636, 378, 380, "J1"),
  junction(2, :high_street, 572, 369, 360, "M3"),
  cover(4, :high_street, 508, 364, 340, "J2"),
  cover(5, :market_square, 384, 404, 300, "M4"),
  cover(6, :high_street, 250, 352, 260, "M5"),
  junction(3, :high_street, 180, 346, 235, "M6"),
  cover(7, :high_street, 106, 339, 210, "J3"),
  house(1, :high_street, 110, 293, "M7"),
  house(2, :high_street, 102, 385, "M7"),
  house(3, :high_street, 184, 300, "J3"),
  house(4, :high_street, 176, 392, "J3"),
  house(5, :high_street, 577, 323, "J2"),
  house(6, :high_street, 567, 415, "J2"),
  house(7, :high_street, 707, 345, "J1"),
  house(8, :high_street, 685, 435, "J1"),
  building("Chip shop", :market_square, 470, 430, "M5"),
  building("Boatyard", :wharf_lane, 752, 540, "M1"),

  cover(8, :church_lane, 241, 268, 220, "M6"),
  junction(4, :church_lane, 233, 212, 200, "M8"),
  cover(9, :church_lane, 224, 152, 180, "J4"),
  junction(5, :glebe_close, 166, 133, 155, "M9"),
  cover(10, :glebe_close, 108, 114, 130, "J5"),
  cover(11, :churchyard, 282, 84, 120, "M9"),
  house(1, :church_lane, 285, 262, "M8"),
  house(2, :church_lane, 191, 218, "J4"),
  house(3, :church_lane, 275, 206, "J4"),
  house(1, :glebe_close, 179, 93, "J5"),
  house(2, :glebe_close, 153, 173, "J5"),
  house(3, :glebe_close, 122, 72, "M10"),
  house(4, :glebe_close, 94, 156, "M10"),
  building("Church hall", :churchyard, 354, 58, "M11"),

  cover(12, :orchard_road, 512, 278, 280, "M4"),
  junction(6, :orchard_road, 516, 222, 255, "M12"),
  cover(13, :orchard_road, 520, 164, 230, "J6"),
  junction(7, :orchard_road, 522, 108, 190, "M13"),
  cover(14, :orchard_road, 524, 54, 150, "J7"),
  cover(15, :pippin_close, 628, 146, 170, "M13"),
  junction(8, :pippin_close, 682, 132, 145, "M15"),
  cover(16, :pippin_close, 736, 116, 120, "J8"),
  cover(17, :tanners_yard, 416, 270, 160, "M12"),
  cover(18, :tanners_yard, 410, 184, 110, "M17"),
  house(1, :orchard_road, 556, 276, "M12"),
  house(2, :orchard_road, 474, 219, "J6"),
  house(3, :orchard_road, 558, 225, "J6"),
  house(4, :orchard_road, 480, 106, "J7"),
  house(5, :orchard_road, 564, 106, "J7"),
  house(6, :orchard_road, 480, 52, "M14"),
  house(7, :orchard_road, 568, 56, "M14"),
  house(1, :pippin_close, 638, 189, "M15"),
  house(2, :pippin_close, 671, 91, "J8"),
  house(3, :pippin_close, 693, 173, "J8"),
  house(4, :pippin_close, 724, 73, "M16"),
  house(5, :pippin_close, 780, 103, "M16"),
  house(1, :tanners_yard, 368, 273, "M17"),
  house(2, :tanners_yard, 362, 187, "M18"),
  house(3, :tanners_yard, 407, 138, "M18"),

  cover(19, :malt_lane, 774, 318, 290, "M2"),
  cover(20, :brewery_yard, 800, 240, 210, "M19"),
  cover(21, :brewery_yard, 892, 270, 140, "M20"),
  house(1, :malt_lane, 818, 329, "M19"),
  house(2, :malt_lane, 734, 296, "M19"),
  building("Brewery", :brewery_yard, 866, 192, "M20"),
  building("Taproom", :brewery_yard, 920, 328, "M21"),

  cover(22, :mill_road, 374, 482, 240, "M5"),
  junction(9, :mill_road, 367, 534, 215, "M22"),
  cover(23, :mill_road, 360, 586, 190, "J9"),
  cover(24, :weir_walk, 244, 572, 150, "M23"),
  junction(10, :weir_walk, 182, 560, 125, "M24"),
  cover(25, :weir_walk, 118, 546, 100, "J10"),
  house(1, :mill_road, 418, 488, "M22"),
  house(2, :mill_road, 325, 528, "J9"),
  house(3, :mill_road, 409, 540, "J9"),
  building("The Mill", :mill_road, 434, 604, "M23"),
  house(1, :weir_walk, 251, 530, "M24"),
  house(2, :weir_walk, 190, 519, "J10"),
  house(3, :weir_walk, 174, 601, "J10"),
  house(4, :weir_walk, 127, 504, "M25"),
  house(5, :weir_walk, 109, 588, "M25"),

  cover(26, :school_lane, 626, 478, 260, "M3"),
  cover(27, :playground, 580, 552, 160, "M26"),
  house(1, :school_lane, 670, 484, "M26"),
  building("School", :playground, 556, 608, "M27"),
]
