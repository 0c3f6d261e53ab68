import ../rules/designs
import ../rules/shapes { horseshoe }

// Whether the triangles that it's drawn with have all of its area.
pub fn is_drawn_whole(shard: Shard) -> Bool {
  shard.triangles.sum(triangle => triangle.area()) == shard.outline.area()
}

test "the triangles cover exactly the outline's area" {
  for outline in designs.all()[0].panes().map(pane => pane.template) + [horseshoe()] {
    expect triangles_of(outline).sum(triangle => triangle.area()) == outline.area()
  }
}

test "no triangle covers a gap" {
  expect not triangles_of(horseshoe()).any(triangle => triangle.holds(Point { x: 0, y: 0 }))
}
