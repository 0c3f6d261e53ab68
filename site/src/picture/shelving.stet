// The shelf, which is lit from behind, and the offcuts that stand on it.
import graphics { RenderPass }
import shading { Vec2, black, rgb, vec2, white }
import ../rules/sheet { Part }
import ../shop/shelf { Offcut }
import ../shop/shard { Shard }
import ./flight
import ./glasswork { Faces }
import ./ink { Ink, Pen }
import ./layer { Layer }
import ./layout { Layout, Placement, Row }

const wood = rgb(0.1, 0.056, 0.022)
const backing = rgb(0.2, 0.17, 0.125)

// It has a layer for each offcut that has landed, in its sheet's millimeters. The same part may
// come back changed, so each goes by when it came too.
pub type Shelving { layers: Map<(Part, Int), Layer> = Map() }

pub fn Shelving.new() -> Shelving { Shelving {} }

fn key_of(offcut: Offcut) -> (Part, Int) { (offcut.part(), (offcut.since * 1000).to_int_clamped()) }

pub fn Shelving.refresh(edit self, offcuts: [Offcut]) {
  @layers.retain((key, _) => offcuts.any(offcut => key_of(offcut) == key))
  for offcut in offcuts {
    if not @layers.has(key_of(offcut)) { @layers[key_of(offcut)] = layer_of(offcut.piece.shard) }
  }
}

// A larger piece is shrunk more, so its lines are drawn thicker.
fn layer_of(shard: Shard) -> Layer {
  var faces = Faces(), ink = Ink(Placement(Vec2.zero(), 1))
  thickness = shard.size.max_abs_component() / 45
  faces.add(shard, ink.placement)
  glasswork.add_edges(edit ink, shard, thickness: thickness)
  for score in shard.scores {
    ink.along(score.marks.map(mark => mark.at.at()), Pen {
      color: white.opaque(),
      width: thickness * 0.6,
    })
  }

  Layer(faces, ink)
}

pub fn Shelving.draw(
  self,
  edit pass: RenderPass,
  offcuts: [Offcut],
  layout: Layout,
  pixel_size: F32,
) {
  Layer(Faces(), case_of(layout.shelf)).draw_lines(edit pass, pixel_size)
  for slot, offcut in offcuts {
    layer = @layers.get(key_of(offcut)) else continue
    layer.draw_at(edit pass, flight.on_shelf(offcut.piece.shard, slot, layout), pixel_size)
  }
}

// A wooden case, with a pigeonhole for each offcut. It's drawn in pixels.
fn case_of(row: Row) -> Ink {
  var ink = Ink(Placement(Vec2.zero(), 1))
  (half, height) = (vec2(row.slot_size.x / 2, 0), row.slot_size.y)
  (left, right) =
    (row.middle_of(0) - half - vec2(2, 0), row.middle_of(shelf.capacity - 1) + half + vec2(2, 0))
  ink.line(left + vec2(0, 4), right + vec2(0, 4), Pen {
    color: black.with_alpha(0.6),
    width: height + 4,
    blur: 4,
  })

  ink.line(left, right, Pen { color: wood.opaque(), width: height + 4 })
  for slot in 0..shelf.capacity {
    (middle, reach) = (row.middle_of(slot), half - vec2(1, 0))
    ink.line(middle - reach, middle + reach, Pen {
      color: (backing * 0.3).opaque(),
      width: height - 2,
    })

    ink.line(middle - reach, middle + reach, Pen {
      color: backing.opaque(),
      width: height * 0.6,
      blur: height * 0.2,
    })
  }

  ink
}
