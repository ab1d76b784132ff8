fn at(x: Int, y: Int) -> Point { Point { x, y } }

test "segments meet where they cross, touch or overlap" {
  expect segments_meet(at(0, 0), at(4, 4), at(0, 4), at(4, 0))
  expect segments_meet(at(0, 0), at(4, 0), at(2, 0), at(2, 5))
  expect segments_meet(at(0, 0), at(4, 0), at(3, 0), at(9, 0))
}

test "segments don't meet just because their lines or their boxes do" {
  expect not segments_meet(at(0, 0), at(4, 0), at(5, 0), at(9, 0))
  expect not segments_meet(at(0, 0), at(4, 4), at(3, 2), at(4, 0))
  expect not segments_meet(at(0, 0), at(4, 4), at(1, 0), at(5, 4))
}

test "reach is measured to the middle of a segment, or to its nearer end" {
  (a, b) = (at(0, 0), at(10, 0))
  expect is_within(3, at(5, 3), a, b) and not is_within(3, at(5, 4), a, b)
  expect is_within(5, at(13, 4), a, b) and not is_within(4, at(13, 4), a, b)
  expect is_within(5, at(-3, -4), a, b) and not is_within(4, at(-3, -4), a, b)
}

// Whether the segments have a point in common that's a whole number of nths along each.
fn share_a_point(a: Point, b: Point, c: Point, d: Point, n: Int) -> Bool {
  nths = List.filled_by(n + 1, k => at(a.x * (n - k) + b.x * k, a.y * (n - k) + b.y * k))
  for k in 0..=n {
    if nths.has(at(c.x * (n - k) + d.x * k, c.y * (n - k) + d.y * k)) { return true }
  }

  false
}

test "on a small grid, segments meet exactly when they share a point" {
  // Two segments in a grid that's 3 by 2 can only meet at a fraction whose divisor is at most 12.
  grid = List.filled_by(12, i => at(i % 4, i / 4))
  (a, b) = (each(grid), each(grid))
  for c in grid {
    for d in grid {
      is_shared = [7, 8, 9, 10, 11, 12].any(n => share_a_point(a, b, c, d, n))
      expect segments_meet(a, b, c, d) == is_shared
    }
  }
}
