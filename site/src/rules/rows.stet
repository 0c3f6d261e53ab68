// A shape as a stack of thin rows, which is quick to lay over another.
import shading { Vec2 }

// This is in millimeters. Row number n runs along y = (n + 0.5) * row_height.
pub const row_height: F32 = 0.5

// A stretch of one row that's inside the shape.
pub data Span { row: Int, left: F32, right: F32 }

pub fn Span.y(self) -> F32 { level_of(@row) }

fn level_of(row: Int) -> F32 { (F32(row) + 0.5) * row_height }

fn first_row_from(y: F32) -> Int {
  (y / row_height - 0.5).ceil().to_int_clamped(-20_000, 20_000)
}

// They're in order, from the top and then from the left.
pub fn spans_inside(corners: [Vec2]) -> List<Span> {
  var crossings = List<(Int, F32)>()
  for i, from in corners {
    to = corners[(i + 1) % corners.size]
    for row in first_row_from(min(from.y, to.y))..first_row_from(max(from.y, to.y)) {
      crossings.push((row, from.mix(to, (level_of(row) - from.y) / (to.y - from.y)).x))
    }
  }

  // A ring crosses each row an even number of times, going in and out by turns.
  crossings.sort()
  List.filled_by(crossings.size / 2, k => Span {
    row: crossings[2 * k].0,
    left: crossings[2 * k].1,
    right: crossings[2 * k + 1].1,
  })
}

// The area that's inside both shapes, to the nearest square millimeter.
pub fn overlap(one: [Span], other: [Span]) -> Int {
  var length = 0.0, i = 0, j = 0
  while i < one.size and j < other.size {
    (a, b) = (one[i], other[j])
    if a.row == b.row {
      length += F64(max(min(a.right, b.right) - max(a.left, b.left), 0))
    }

    if (a.row, a.right) < (b.row, b.right) { i += 1 } else { j += 1 }
  }

  (length * F64(row_height)).round().to_int_clamped()
}
