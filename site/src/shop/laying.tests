import shading { vec2 }

fn Laying.drag(edit self, from: Vec2, to: Vec2) {
  @grab(from)
  @drag_to(to)
  @let_go()
}

test "a drag slides the pattern as far as the hand goes, wherever it begins" {
  var laying = Laying(Pose { middle: vec2(10, 0), degrees: 30 })
  laying.drag(vec2(-90, 80), vec2(-120, 85))
  laying.drag_to(vec2(0, 0))
  expect laying.pose == Pose { middle: vec2(-20, 5), degrees: 30 }
}

test "the handle turns the pattern about its middle" {
  var laying = Laying(Pose { middle: vec2(10, 0) })
  expect (laying.handle() - vec2(10, -50)).length() < 0.01
  laying.drag(vec2(10, -55), vec2(90, 0))
  expect laying.pose == Pose { middle: vec2(10, 0), degrees: 90 }
  expect (laying.handle() - vec2(60, 0)).length() < 0.01
}

type Shove = drag([i16; 2]) | wind([i8; 2]) | slide([i8; 2]) | turn(i16)

test "however it's moved, its middle and its handle stay over the light box" (shoves: List<Shove>) {
  var laying = Laying(Pose {})
  for shove in shoves {
    match shove {
      :drag(to) => laying.drag(laying.pose.middle, vec2(F32(to[0]), F32(to[1])))
      :wind(to) => laying.drag(laying.handle(), vec2(F32(to[0]), F32(to[1])))
      :slide(way) => laying.nudge(:slide(vec2(F32(way[0]), F32(way[1]))))
      :turn(degrees) => laying.nudge(:turn(degrees))
    }

    expect laying.pose.middle.x.abs() <= 132 and laying.pose.middle.y.abs() <= 100
    expect laying.handle().x.abs() < 132.01 and laying.handle().y.abs() < 100.01
  }
}
