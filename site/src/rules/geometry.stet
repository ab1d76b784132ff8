// Exact geometry for the rules. Lengths are whole mils, which are thousandths of an inch, so no
// ruling depends on how a float was rounded. As on the screen, y points down.
import vectors { Vec2 }

pub const mils_per_inch = 1000

pub data Point { x: Int, y: Int }

// The physics and the drawings use floats, and measure in inches.
pub type Vector = Vec2<F64>

pub fn inches(mils: Int) -> F64 { F64(mils) / F64(mils_per_inch) }

pub fn mils(length: F64) -> Int {
  (length * F64(mils_per_inch)).round().to_int() else panic("a length isn't a finite number")
}

pub fn Point.in_inches(self) -> Vector { Vector { x: inches(@x), y: inches(@y) } }

pub fn nearest_point(place: Vector) -> Point { Point { x: mils(place.x), y: mils(place.y) } }

pub fn squared_distance(a: Point, b: Point) -> Int {
  (b.x - a.x) * (b.x - a.x) + (b.y - a.y) * (b.y - a.y)
}

// This is positive on one side of the line from a to b, negative on the other, and zero on it.
pub fn side_of(point: Point, a: Point, b: Point) -> Int {
  (b.x - a.x) * (point.y - a.y) - (b.y - a.y) * (point.x - a.x)
}

// Whether some part of the segment from a to b is within `reach` of the point.
pub fn is_within(reach: Int, point: Point, a: Point, b: Point) -> Bool {
  along = (b.x - a.x) * (point.x - a.x) + (b.y - a.y) * (point.y - a.y)
  if along <= 0 { return squared_distance(a, point) <= reach * reach }
  if along >= squared_distance(a, b) { return squared_distance(b, point) <= reach * reach }

  across = side_of(point, a, b)
  across * across <= reach * reach * squared_distance(a, b)
}

// Whether the segment from a to b has any point in common with the one from c to d.
pub fn segments_meet(a: Point, b: Point, c: Point, d: Point) -> Bool {
  spans_overlap(a.x, b.x, c.x, d.x)
    and spans_overlap(a.y, b.y, c.y, d.y)
    and straddles(side_of(c, a, b), side_of(d, a, b))
    and straddles(side_of(a, c, d), side_of(b, c, d))
}

pub fn spans_overlap(a: Int, b: Int, c: Int, d: Int) -> Bool {
  min(a, b) <= max(c, d) and min(c, d) <= max(a, b)
}

pub fn straddles(one_side: Int, other_side: Int) -> Bool {
  min(one_side, other_side) <= 0 <= max(one_side, other_side)
}
