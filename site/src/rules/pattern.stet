// A window's pattern: the panes that its lead lines divide it into.
import math { tau }
import shading { Vec2, direction, vec2 }
import ./curve { Curve, from }
import ./edge { Edge, Point, step_length }
import ./glass { Glass }
import ./outline { Outline }
import ./sheet

// Every window has the same round arch. These are in millimeters from its middle.
pub const half_width: F32 = 180
pub const top: F32 = -240
pub const bottom: F32 = 220
pub const spring_line: F32 = top + half_width

// A pane is named by a spot that's inside it.
pub data Spot { x: F32, y: F32, glass: Glass }

// Each lead divides the panes that it crosses from side to side, so their order matters. The panes
// are offered for cutting in the order of their spots.
pub data Design { title: Text, leads: List<Curve>, spots: List<Spot> }

// `template` is the same shape as it lies on a sheet. To get from there to the window, it's turned
// by `turn` radians and then moved to `center`.
pub data Pane { outline: Outline, glass: Glass, template: Outline, turn: F32, center: Vec2 }

pub fn arch() -> Outline {
  places = from(-half_width, spring_line)
    .to(half_width, spring_line, turn: 180)
    .to(half_width, bottom)
    .to(-half_width, bottom).places
  Outline.through(places) else panic("the arch is drawn clockwise")
}

pub fn Design.panes(self) -> List<Pane> {
  var regions: List<Outline> = [arch()]
  for lead in @leads { regions = regions.flat_map(region => divided(region, lead)) }
  @spots.map(spot => {
    place = Point.near(vec2(spot.x, spot.y))
    outline = regions.first_where(region => region.contains(place)) else panic("a spot is outside")
    laid_on_sheet(outline, spot.glass)
  })
}

// The parts that a lead leaves of a region. One that only pokes into it leaves it whole.
fn divided(region: Outline, lead: Curve) -> List<Outline> {
  inside = lead.places.filter(place => {
    region.contains(Point.near(place)) and region.distance_to(place) < -step_length / 2
  })

  if inside.size < 8 { return [region] }
  start = corner_near(region, inside[0] * 2 - inside[1]) else return [region]
  end = corner_near(region, inside[inside.size - 1] * 2 - inside[inside.size - 2])
    else return [region]
  points = [start] + inside.map(place => Point.near(place)) + [end]
  path = List.filled_by(points.size - 1, i => Edge { from: points[i], to: points[i + 1] })
  (one, other) = region.split(path) else panic("a lead leaves a region and comes back")
  [one, other]
}

fn corner_near(region: Outline, place: Vec2) -> Point? {
  corner = try region.corners().min_by(corner => (corner - place).length())
  if (corner - place).length() < 3 * step_length { Point.near(corner) } else { none }
}

// Turns the pane as little as will leave a good margin of glass around it.
fn laid_on_sheet(outline: Outline, glass: Glass) -> Pane {
  corners = outline.corners()
  angles = List.filled_by(24, k => F32(k - 12) / 48 * tau)
  turn = angles.min_by(angle => (max(crowding(turned(corners, -angle)), 0.7), angle.abs()))
    else panic("there are angles")
  lying = turned(corners, -turn)
  (low, high) = bounds(lying)
  middle = (low + high) / 2
  template = Outline.through(lying.map(place => place - middle)) else panic("turning keeps a shape")
  Pane { outline, glass, template, turn, center: middle.rotate(direction(turn)) }
}

fn turned(places: [Vec2], angle: F32) -> List<Vec2> {
  places.map(place => place.rotate(direction(angle)))
}

// The greater of the shares that a shape takes of a sheet's width and of its height.
fn crowding(places: [Vec2]) -> F32 {
  (low, high) = bounds(places)
  ((high - low) / vec2(F32(sheet.width), F32(sheet.height))).max_abs_component()
}

// The top left and bottom right corners of the box around some places.
pub fn bounds(places: [Vec2]) -> (Vec2, Vec2) {
  var low = places[0], high = places[0]
  for place in places { (low, high) = (low.min(place), high.max(place)) }
  (low, high)
}
