// Where things are on the screen, in CSS pixels. The table is seen from above, and the room beyond
// it from the side. style.css leaves the same margins for the words and the buttons.
import shading { Vec2, direction, vec2 }
import ../rules/pose { Pose }
import ../shop/bench
import ../shop/shelf

// Takes millimeters to pixels. `axis` is where one millimeter to the right goes.
pub data Placement { origin: Vec2, axis: Vec2 }

pub fn Placement.new(origin: Vec2, scale: F32, angle: F32 = 0) -> Placement {
  Placement { origin, axis: direction(angle) * scale }
}

pub fn Placement.scale(self) -> F32 { @axis.length() }

pub fn Placement.to_screen(self, place: Vec2) -> Vec2 { @origin + place.rotate(@axis) }

pub fn Placement.from_screen(self, pixel: Vec2) -> Vec2 {
  (pixel - @origin).rotate(@axis * vec2(1, -1)) / @axis.length_squared()
}

// The placement of something that has been turned and then moved within this one.
pub fn Placement.within(self, shift: Vec2, turn: F32 = 0) -> Placement {
  Placement { origin: @to_screen(shift), axis: @axis.rotate(direction(turn)) }
}

// The placement of a pattern that lies on this one.
pub fn Placement.of_pattern(self, pose: Pose) -> Placement { @within(pose.middle, pose.radians()) }

// The placement of the sheet that this pattern lay on.
pub fn Placement.of_sheet(self, pose: Pose) -> Placement {
  @within(Vec2.zero(), -pose.radians()).within(pose.middle * -1)
}

// The table covers all that's below `table_top` and to the left of `table_right`.
pub data Layout {
  size: Vec2,
  table_top: F32,
  table_right: F32,
  floor_top: F32,
  bench: Placement,
  window: Placement,
  heap: Placement,
  shelf: Row,
}

// The shelf's slots stand side by side, and this is the first.
pub data Row { top_left: Vec2, slot_size: Vec2 }

pub fn Row.middle_of(self, slot: Int) -> Vec2 {
  @top_left + @slot_size * vec2(F32(slot) + 0.5, 0.5)
}

fn row_between(left: F32, right: F32, top: F32, height: F32) -> Row {
  width = min((right - left) / F32(shelf.capacity), height * 1.3)
  Row {
    top_left: vec2((left + right - width * F32(shelf.capacity)) / 2, top),
    slot_size: vec2(width, height),
  }
}

pub fn Layout.new(size: Vec2) -> Layout {
  if size.x > size.y { wide(size) } else { tall(size) }
}

fn wide(size: Vec2) -> Layout {
  (table_right, room_width) = (size.x * 0.66, size.x * 0.34)
  (header, footer) = if size.y > 560 { (F32(62), F32(128)) } else { (F32(4), F32(96)) }
  scale = min(room_width / 440, size.y / 790)
  floor_top = size.y * 0.72
  window = Placement(vec2(table_right + room_width / 2, floor_top - 290 * scale), scale)
  Layout {
    size,
    table_top: -100,
    table_right,
    floor_top,
    bench: bench_between(vec2(12, header), vec2(table_right - 16, size.y - footer)),
    window,
    heap: Placement(vec2(size.x - 130 * scale, size.y - 52 * scale), scale * 0.42),
    shelf: row_between(table_right + 6, size.x - 6, floor_top - 56 * scale, max(60 * scale, 40)),
  }
}

fn tall(size: Vec2) -> Layout {
  // The shelf runs along the back of the table, and takes half of its height from the room.
  shelf_height = (size.y * 0.06).clamp(42, 64)
  table_top = size.y * 0.38 - shelf_height / 2
  scale = min(table_top / 640, size.x / 820)
  Layout {
    size,
    table_top,
    table_right: size.x + 100,
    floor_top: table_top - 116 * scale,
    bench: bench_between(vec2(2, table_top + shelf_height + 12), vec2(size.x - 2, size.y - 166)),
    window: Placement(vec2(size.x * 0.73, table_top - 370 * scale), scale),
    heap: Placement(vec2(size.x * 0.22, table_top - 66 * scale), scale * 0.42),
    shelf: row_between(6, size.x - 6, table_top + 4, shelf_height),
  }
}

// The light box has a frame this wide, in millimeters.
pub const box_frame: F32 = 6

fn bench_between(top_left: Vec2, bottom_right: Vec2) -> Placement {
  room = (bottom_right - top_left) / (bench.half_size + box_frame) / 2
  Placement((top_left + bottom_right) / 2, max(min(room.x, room.y), 0.2))
}
