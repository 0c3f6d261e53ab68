// The kinds of glass on the rack.

// How sharply a line turns, in degrees for each centimeter. It's positive to the right.
pub type Bend = Int where -360 <= it <= 360

// `allows` is the sharpest bend that a crack is sure to follow. `grain` is how much a crack wanders
// when it has no score to follow, in degrees for each centimeter.
pub table Glass | title: Str       | allows: Bend | grain: F32 {
  sky           | "Sky cathedral"  | 17           | 3
  cobalt        | "Cobalt antique" | 15           | 5
  emerald       | "Emerald ripple" | 13           | 9
  lime          | "Lime seedy"     | 14           | 7
  amber         | "Amber hammered" | 14           | 6
  flame         | "Flame streaky"  | 12           | 8
  ruby          | "Ruby flashed"   | 12           | 4
  violet        | "Violet wispy"   | 13           | 7
  opal          | "Ivory opal"     | 10           | 11
}

// The radius in millimeters of the tightest circle that it allows.
pub fn Glass.safe_radius(self) -> Int { 573.ceil_div(@allows) }
