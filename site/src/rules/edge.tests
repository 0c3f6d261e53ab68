type Small = Int where 0 <= it <= 4

fn line(x1: Int, y1: Int, x2: Int, y2: Int) -> Edge {
  Edge { from: Point { x: x1, y: y1 }, to: Point { x: x2, y: y2 } }
}

test "edges touch where they cross, meet or overlap" {
  expect line(0, 0, 4, 4).touches(line(0, 4, 4, 0))
  expect line(0, 0, 4, 0).touches(line(2, 0, 2, 3))
  expect line(0, 0, 4, 0).touches(line(3, 0, 9, 0))
}

test "edges that stop short or run side by side don't touch" {
  expect not line(0, 0, 4, 4).touches(line(4, 0, 3, 2))
  expect not line(0, 0, 4, 4).touches(line(1, 0, 5, 4))
  expect not line(0, 0, 4, 0).touches(line(5, 0, 9, 0))
}

test "touching depends on neither order nor direction" (a: [Small; 4], b: [Small; 4]) {
  (one, other) = (line(a[0], a[1], a[2], a[3]), line(b[0], b[1], b[2], b[3]))
  expect one.touches(other) == other.reversed().touches(one)
}

test "distance is to the nearest point of the edge, in millimeters" {
  expect line(0, 0, 1000, 0).distance_to(vec2(4, 3)) == 3
  expect line(0, 0, 1000, 0).distance_to(vec2(13, 4)) == 5
}
