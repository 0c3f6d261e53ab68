// Where glass is shown on its way to the window, the shelf or the heap, and as it comes to the
// bench.
import math { tau }
import shading { Vec2, direction, mix, random, smoothstep, vec2 }
import ../rules/pattern { Pane }
import ../rules/pose { Pose }
import ../shop/panel { Glazed }
import ../shop/shard { Shard }
import ../shop/shelf { Offcut }
import ../shop/workshop { Scrap, Workshop }
import ./layout { Layout, Placement }

// Every flight is over this many seconds after it begins.
pub const seconds: F64 = 1.5

// Scraps are shown this bright, away from the light box.
pub const heap_light: F32 = 0.3

pub fn sheet_placement(shop: Workshop, layout: Layout) -> Placement {
  if shop.from_slot is some(slot) and shop.bench.pieces.first() is some(piece) {
    progress = smoothstep(0, 1.1, F32(shop.time - shop.sheet_time))
    if progress < 1 {
      return between(
        on_shelf(piece.shard, slot, layout),
        layout.bench,
        piece.shard.middle,
        progress,
      )
    }

    return layout.bench
  }

  left = 1 - shading.saturate(F32(shop.time - shop.sheet_time - workshop.sheet_seconds) + 1)
  off_screen = layout.bench.from_screen(Vec2.zero()).x - 130
  layout.bench.within(vec2(off_screen * left.powi(3), 0), -0.25 * left.powi(3))
}

pub fn to_window(piece: Glazed, pane: Pane, time: F64, layout: Layout) -> Placement {
  progress = smoothstep(0, F32(seconds), F32(time - piece.since))
  set = in_pane(pane, piece.pose, layout)
  between(layout.bench.within(piece.from), set, piece.shard.middle, progress)
}

fn in_pane(pane: Pane, pose: Pose, layout: Layout) -> Placement {
  layout.window.within(pane.center, pane.turn).of_sheet(pose)
}

pub fn to_heap(scrap: Scrap, shop: Workshop, layout: Layout) -> Placement {
  start = match scrap.origin {
    :bench(from, toward) => slid_clear(from, toward, shop.time - scrap.since, layout)
    :shelf(slot) => on_shelf(scrap.shard, slot, layout)
    :window(window, pane, pose) => in_pane(shop.panels[window].panes[pane], pose, layout)
  }

  between(start, on_heap(scrap, layout.heap), scrap.shard.middle, tossed(shop.time - scrap.since))
}

pub fn to_shelf(offcut: Offcut, slot: Int, time: F64, layout: Layout) -> Placement {
  (piece, age) = (offcut.piece, time - offcut.since)
  start = slid_clear(piece.shown, piece.offset, age, layout)
  between(start, on_shelf(piece.shard, slot, layout), piece.shard.middle, tossed(age))
}

// A piece first slides clear, so that the break can be seen.
fn slid_clear(from: Vec2, toward: Vec2, age: F64, layout: Layout) -> Placement {
  layout.bench.within(from.mix(toward, smoothstep(0, 0.4, F32(age))))
}

// How far a piece has gone on its way to the heap or the shelf, from 0 to 1.
pub fn tossed(age: F64) -> F32 { smoothstep(0.45, F32(seconds), F32(age)) }

// An offcut is shown as large as its slot allows, above the label that style.css puts there.
pub fn on_shelf(shard: Shard, slot: Int, layout: Layout) -> Placement {
  room = (layout.shelf.slot_size - vec2(5, 15)) / shard.size
  Placement(layout.shelf.middle_of(slot) - vec2(0, 5), max(min(room.x, room.y), 0.01))
    .within(shard.middle * -1)
}

// Each scrap has its own place, and lies along the floor more than across it.
pub fn on_heap(scrap: Scrap, heap: Placement) -> Placement {
  seed = scrap.number * 3
  spot = direction(random(seed) * tau) * random(seed + 1).sqrt() * vec2(190, 45)
  upright: F32 = if scrap.shard.size.y > scrap.shard.size.x { 0.25 } else { 0 }
  heap
    .within(spot, (upright + (random(seed + 2) - 0.5) * 0.2) * tau)
    .within(scrap.shard.middle * -1)
}

// The pivot moves along an arch, while the piece turns and shrinks about it.
fn between(from: Placement, to: Placement, pivot: Vec2, progress: F32) -> Placement {
  rise = vec2(0, -110) * (from.scale() * progress * (1 - progress))
  Placement(
    from.to_screen(pivot).mix(to.to_screen(pivot), progress) + rise,
    mix(from.scale(), to.scale(), progress),
    mix(from.axis.y.atan2(from.axis.x), to.axis.y.atan2(to.axis.x), progress),
  ).within(pivot * -1)
}
