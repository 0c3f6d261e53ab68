import ../rules/designs
import ../rules/shapes { horseshoe }

test "the triangles cover exactly the outline's area" {
  for outline in designs.all()[0].panes().map(pane => pane.template) + [horseshoe()] {
    expect triangles_of(outline).sum(triangle => triangle.area()) == outline.area()
  }
}

test "no triangle covers a gap" {
  expect not triangles_of(horseshoe()).any(triangle => triangle.holds(Point { x: 0, y: 0 }))
}
