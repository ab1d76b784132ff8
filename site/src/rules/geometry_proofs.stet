// The rules lean on two tests from geometry.stet. These proofs compare them with the points along
// a segment. Neither can miss anything, and `is_within` can't find what isn't there.
import ./geometry {
  Point, is_within, segments_meet, side_of, spans_overlap, squared_distance, straddles,
}

// Segments that share a point, s/n of the way along one and t/n along the other, are never missed.
pub proof fn finds_every_meeting(a: Point, b: Point, c: Point, d: Point, s: Int, t: Int, n: Int) {
  require n > 0, 0 <= s <= n, 0 <= t <= n
  require a.x * (n - s) + b.x * s == c.x * (n - t) + d.x * t
  require a.y * (n - s) + b.y * s == c.y * (n - t) + d.y * t

  claim segments_meet(a, b, c, d)

  shared_mix_overlaps(a.x, b.x, c.x, d.x, s, t, n)
  shared_mix_overlaps(a.y, b.y, c.y, d.y, s, t, n)
  ends_straddle(a, b, c, d, s, t, n)
  ends_straddle(c, d, a, b, t, s, n)
}

pub proof fn shared_mix_overlaps(a: Int, b: Int, c: Int, d: Int, s: Int, t: Int, n: Int) {
  require n > 0, 0 <= s <= n, 0 <= t <= n, a * (n - s) + b * s == c * (n - t) + d * t

  claim spans_overlap(a, b, c, d)
}

// The shared point is on the line from a to b, so c and d can't both be to one side of that.
proof fn ends_straddle(a: Point, b: Point, c: Point, d: Point, s: Int, t: Int, n: Int) {
  require n > 0, 0 <= t <= n
  require a.x * (n - s) + b.x * s == c.x * (n - t) + d.x * t
  require a.y * (n - s) + b.y * s == c.y * (n - t) + d.y * t

  claim straddles(side_of(c, a, b), side_of(d, a, b))

  // A weighted average of the two sides is zero, so they can't have the same sign.
  prove side_of(c, a, b) * (n - t) + side_of(d, a, b) * t == 0

  spec (one, other) = (side_of(c, a, b), side_of(d, a, b))
  mul_monotonic(min(one, other), one, n - t)
  mul_monotonic(one, max(one, other), n - t)
}

// If a segment is called out of reach, then so is the point that's k/n of the way along it.
pub proof fn finds_every_touch(reach: Int, point: Point, a: Point, b: Point, k: Int, n: Int) {
  require n > 0, 0 <= k <= n, not is_within(reach, point, a, b)

  spec (ux, uy) = (b.x - a.x, b.y - a.y)
  spec (px, py) = (point.x - a.x, point.y - a.y)
  claim square(ux * k - px * n, uy * k - py * n) > reach * reach * n * n

  if ux * px + uy * py <= 0 {
    end_is_nearest(reach, ux, uy, px, py, k, n)
  } else if ux * px + uy * py >= square(ux, uy) {
    end_is_nearest(reach, -ux, -uy, px - ux, py - uy, n - k, n)
  } else {
    foot_is_nearest(reach, ux, uy, px, py, k, n)
  }
}

// If a segment is called within reach, then so is some point on it, which is k/n of the way along.
pub proof fn invents_no_touch(reach: Int, point: Point, a: Point, b: Point) {
  require is_within(reach, point, a, b)

  spec (ux, uy) = (b.x - a.x, b.y - a.y)
  spec (px, py) = (point.x - a.x, point.y - a.y)
  spec n = max(1, square(ux, uy))
  spec k = max(0, min(ux * px + uy * py, n))
  claim square(ux * k - px * n, uy * k - py * n) <= reach * reach * n * n

  // That point is the nearer end, unless the foot of the perpendicular lies between the ends.
  if 0 < ux * px + uy * py < square(ux, uy) { foot_is_within(reach, ux, uy, px, py, k, n) }
}

spec fn square(x: Int, y: Int) -> Int { x * x + y * y }

// The segment runs from the origin to u. If it leads away from p, no part is nearer than its start.
proof fn end_is_nearest(reach: Int, ux: Int, uy: Int, px: Int, py: Int, k: Int, n: Int) {
  require n > 0, k >= 0, ux * px + uy * py <= 0, square(px, py) > reach * reach

  claim square(ux * k - px * n, uy * k - py * n) > reach * reach * n * n
}

// No point on a line is nearer to p than the foot of the perpendicular is.
proof fn foot_is_nearest(reach: Int, ux: Int, uy: Int, px: Int, py: Int, k: Int, n: Int) {
  spec across = ux * py - uy * px

  require n > 0, across * across > reach * reach * square(ux, uy)

  claim square(ux * k - px * n, uy * k - py * n) > reach * reach * n * n

  spec (dx, dy) = (ux * k - px * n, uy * k - py * n)
  cross_is_at_most_product(ux, uy, dx, dy)

  // Moving along the line doesn't change how far across it p is.
  prove ux * dy - uy * dx == -across * n
  mul_monotonic(reach * reach * square(ux, uy) + 1, across * across, n * n)
}

// The foot of the perpendicular is just as far from p as p is across the line.
proof fn foot_is_within(reach: Int, ux: Int, uy: Int, px: Int, py: Int, k: Int, n: Int) {
  spec across = ux * py - uy * px

  require n == square(ux, uy), k == ux * px + uy * py, across * across <= reach * reach * n

  claim square(ux * k - px * n, uy * k - py * n) <= reach * reach * n * n

  prove ux * k - px * n == uy * across and uy * k - py * n == -ux * across
  prove square(uy * across, -ux * across) == across * across * n
}

proof fn cross_is_at_most_product(ux: Int, uy: Int, dx: Int, dy: Int) {
  spec (cross, dot) = (ux * dy - uy * dx, ux * dx + uy * dy)
  claim cross * cross <= square(ux, uy) * square(dx, dy)

  prove cross * cross + dot * dot == square(ux, uy) * square(dx, dy)
  mul_nonnegative(dot.abs(), dot.abs())
}
