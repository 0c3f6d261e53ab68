import shading { vec2 }
import ./shapes { horseshoe, rectangle }

fn square() -> Outline {
  Outline.through([vec2(0, 0), vec2(30, 0), vec2(30, 30), vec2(0, 30)]) else panic("no square")
}

fn path_through(places: [Vec2]) -> List<Edge> {
  List.filled_by(places.size - 1, i => Edge {
    from: Point.near(places[i]),
    to: Point.near(places[i + 1]),
  })
}

test "a square of 30 mm has 9 square centimeters" {
  expect square().area() == 9 * square_centimeter
}

test "corners that run counterclockwise make no outline" {
  expect Outline.through([vec2(0, 0), vec2(0, 30), vec2(30, 0)]) is none
}

test "distance is negative inside" {
  expect square().distance_to(vec2(15, 6)) == -6
  expect square().distance_to(vec2(-2, 15)) == 2
  expect square().distance_to(vec2(34, 15)) == 4
}

test "a path divides the square, whichever way it runs" {
  path = path_through([vec2(15, 0), vec2(5, 15), vec2(15, 30)])
  for way in [path, backward(path)] {
    (left, right) = square().split(way) else panic("no split")
    expect (left.area(), right.area()) == (3 * square_centimeter, 6 * square_centimeter)
    expect left.contains(Point.near(vec2(2, 15))) and right.contains(Point.near(vec2(8, 15)))
  }
}

test "a path that stops short, or only runs along an edge, divides nothing" {
  expect square().split(path_through([vec2(15, 0), vec2(15, 20)])) is none
  expect square().split(path_through([vec2(3, 0), vec2(15, 0)])) is none
  expect square().split([]) is none
}

test "an outline can't cross itself, touch itself or double back" {
  expect Outline.through([vec2(0, 0), vec2(60, 0), vec2(20, 30), vec2(40, 30)]) is none
  expect Outline.through([vec2(0, 0), vec2(60, 0), vec2(60, 30), vec2(30, 0), vec2(0, 30)]) is none
  expect Outline.through([vec2(0, 0), vec2(60, 0), vec2(30, 0), vec2(30, 30)]) is none
}

fn divides(outline: Outline, places: [Vec2]) -> Bool {
  path = path_through(places)
  expect (outline.split(path) is none) == (outline.split(backward(path)) is none)
  outline.split(path) is not none
}

fn whole_sheet() -> Outline { rectangle(-105, -75, 105, 75) }

test "a path that leaves the glass, or so much as touches its edge, divides nothing" {
  expect not divides(whole_sheet(), [vec2(0, -75), vec2(150, 0), vec2(0, 75)])
  expect not divides(whole_sheet(), [vec2(0, -75), vec2(105, 0), vec2(0, 75)])
  expect divides(whole_sheet(), [vec2(0, -75), vec2(104.99, 0), vec2(0, 75)])
}

test "a path that crosses itself divides nothing" {
  loops = [vec2(0, -75), vec2(0, 20), vec2(40, 0), vec2(-40, 0), vec2(0, 75)]
  expect not divides(whole_sheet(), loops)
}

test "a path across one piece can't split another" {
  (left, right) =
    whole_sheet().split(path_through([vec2(45, -75), vec2(45, 75)])) else panic("no split")
  expect divides(left, [vec2(-75, -75), vec2(-75, 75)])
  expect not divides(right, [vec2(-75, -75), vec2(-75, 75)])
}

test "a path across a gap divides nothing" {
  expect not divides(horseshoe(), [vec2(-10, -50), vec2(0, -40), vec2(10, -50)])
  expect not divides(horseshoe(), [vec2(-50, -50), vec2(0, 0), vec2(50, -50)])
  expect divides(horseshoe(), [vec2(-50, -50), vec2(-20, 40), vec2(20, 40), vec2(50, -50)])
}

test "a point on an edge belongs to the glass on its right or below it" {
  expect square().contains(Point { x: 0, y: 0 }) and square().contains(Point { x: 2999, y: 2999 })
  expect not square().contains(Point { x: 3000, y: 0 })
    and not square().contains(Point { x: 0, y: 3000 })
}

// Any corner may come first, whether it's sharp, flat or hollow, and whichever way it faces.
test "a real shape is never refused" (steps: u8) {
  turn = shading.direction((F32(steps) * 7.5).to_radians())
  corners = [vec2(0, 0), vec2(9, 0), vec2(3, 3), vec2(9, 9), vec2(0, 9)]
  edges = shapes.polygon(corners.map(corner => corner.rotate(turn))).edges
  for first in 0..edges.size {
    expect Outline.of(edges[first..] + edges[..first]) is not none
  }
}
