// A window, and the pieces that have been set in it so far.
import shading { Vec2 }
import ../rules/edge { Point }
import ../rules/pattern { Design, Pane }
import ../rules/pose { Pose }
import ../rules/sheet { Part }
import ./shard { Shard }

// `pose` is where the pattern lay on the piece's sheet. The piece left the bench at the workshop's
// time `since`, and had slid to `from` by then. The teacher's pieces are no `part` of any sheet.
pub data Glazed {
  shard: Shard,
  part: Part? = none,
  pose: Pose = Pose {},
  from: Vec2 = Vec2.zero(),
  since: F64,
}

// `glazed` has an entry for each pane.
pub data Panel { title: Text, panes: List<Pane>, glazed: List<Glazed?> }

// The teacher has begun each window, with pieces that are exactly right.
pub fn Panel.new(design: Design) -> Panel {
  claim every piece in result.glazed { piece?.part is none }

  panes = design.panes()
  glazed = List.filled_by(panes.size, number => {
    (pane, is_begun) = (panes[number], number >= panes.size * 3 / 5)
    if is_begun {
      some(Glazed { shard: Shard(pane.template, pane.glass, u32(1000 + number), []), since: -10 })
    } else {
      none
    }
  })

  Panel { title: design.title, glazed, panes }
}

pub fn Panel.glazed_count(self) -> Int { @glazed.count(piece => piece is not none) }

// The first empty pane from this one on, going around to the start if need be.
pub fn Panel.empty_pane_from(self, first: Int) -> Int? {
  order = List.filled_by(@panes.size, k => (first + k) % @panes.size)
  order.first_where(pane => @glazed[pane] is none)
}

pub fn Panel.pane_at(self, place: Vec2) -> Int? {
  @panes.find_where(pane => pane.outline.contains(Point.near(place)))
}
