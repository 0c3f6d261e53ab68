import shading { vec2 }

fn square() -> Outline {
  Outline.through([vec2(0, 0), vec2(30, 0), vec2(30, 30), vec2(0, 30)]) else panic("no square")
}

fn path_through(places: [Vec2]) -> List<Edge> {
  List.filled_by(places.size - 1, i => Edge {
    from: Point.near(places[i]),
    to: Point.near(places[i + 1]),
  })
}

test "a square of 30 mm has 9 square centimeters" {
  expect square().area() == 9 * square_centimeter
}

test "corners that run counterclockwise make no outline" {
  expect Outline.through([vec2(0, 0), vec2(0, 30), vec2(30, 0)]) is none
}

test "distance is negative inside" {
  expect square().distance_to(vec2(15, 6)) == -6
  expect square().distance_to(vec2(-2, 15)) == 2
  expect square().distance_to(vec2(34, 15)) == 4
}

test "a path divides the square, whichever way it runs" {
  path = path_through([vec2(15, 0), vec2(5, 15), vec2(15, 30)])
  for way in [path, backward(path)] {
    (left, right) = square().split(way) else panic("no split")
    expect (left.area(), right.area()) == (3 * square_centimeter, 6 * square_centimeter)
    expect left.contains(Point.near(vec2(2, 15))) and right.contains(Point.near(vec2(8, 15)))
  }
}

test "a path that stops short, or only runs along an edge, divides nothing" {
  expect square().split(path_through([vec2(15, 0), vec2(15, 20)])) is none
  expect square().split(path_through([vec2(3, 0), vec2(15, 0)])) is none
  expect square().split([]) is none
}
