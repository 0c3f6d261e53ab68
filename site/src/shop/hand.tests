import shading { vec2 }

fn held_for(seconds: F32, drift: F32) -> Gesture? {
  var hand = Hand {}
  hand.move_to(vec2(10, 20))
  hand.put_down()
  hand.wait(seconds)
  hand.move_to(vec2(10 + drift, 20))
  hand.lift()
}

test "a press grows harder while it's held, up to a limit" {
  expect held_for(0.05, 0) == :press(vec2(10, 20), 1)
  expect held_for(0.6, 4) == :press(vec2(10, 20), 5)
  expect held_for(60, 0) == :press(vec2(10, 20), 10)
}

test "a drag makes a score from where it began, even after a pause" {
  some(:score(line, false)) = held_for(2, 30) else panic("no score")
  expect line.marks[0].at.at() == vec2(10, 20) and line.marks.size == 21
}

test "a hand that was never put down does nothing" {
  var hand = Hand {}
  expect hand.lift() is none
}
