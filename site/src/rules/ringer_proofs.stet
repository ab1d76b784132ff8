// `surrounds` counts crossings along one ray. These proofs show that the answer is the one that a
// player would give, for a shoe of any shape, by sliding the stake about. The outline has 31 edges,
// which are the 30 links and then the line between the tips.
import ./geometry { Point, segments_meet }
import ./geometry_proofs { shared_mix_overlaps }
import ./ringer { surrounds }
import ./shoe { Shoe }

// Sliding the stake never changes the ruling, unless its center meets the outline. So one that can
// be led away from the shoe, by any number of straight moves, isn't surrounded.
pub proof fn only_the_outline_divides(shoe: Shoe, from: Point, to: Point) {
  require every edge in 0..31 {
    not segments_meet(from, to, corner(shoe, edge), corner(shoe, edge + 1))
  }

  claim surrounds(shoe, from) == surrounds(shoe, to)

  slide_along(shoe, from, to, -1, 31)
}

// A stake that isn't surrounded becomes so when it's slid across just one edge.
pub proof fn one_crossing_leads_inside(shoe: Shoe, from: Point, to: Point, crossed: Int) {
  require 0 <= crossed < 31, cuts_across(from, to, corner(shoe, crossed), corner(shoe, crossed + 1))
  require every edge in 0..31 {
    edge == crossed or not segments_meet(from, to, corner(shoe, edge), corner(shoe, edge + 1))
  }

  claim surrounds(shoe, from) or surrounds(shoe, to)

  slide_along(shoe, from, to, crossed, 31)
}

spec fn corner(shoe: Shoe, number: Int) -> Point {
  require 0 <= number <= 31

  shoe.joints[if number == 31 { 0 } else { number }]
}

spec fn side(point: Point, a: Point, b: Point) -> Int {
  (b.x - a.x) * (point.y - a.y) - (b.y - a.y) * (point.x - a.x)
}

spec fn are_opposite(one: Int, other: Int) -> Bool { min(one, other) < 0 < max(one, other) }

// The two segments cross at a point that isn't an end of either.
spec fn cuts_across(p: Point, q: Point, a: Point, b: Point) -> Bool {
  are_opposite(side(p, a, b), side(q, a, b)) and are_opposite(side(a, p, q), side(b, p, q))
}

// How often the first so many edges cross the ray to the right of the point, down less up.
pub spec fn windings_of(shoe: Shoe, point: Point, edges: Int) -> Int {
  require 0 <= edges <= 31

  if edges == 0 { return 0 }
  (a, b) = (corner(shoe, edges - 1), corner(shoe, edges))
  windings_of(shoe, point, edges - 1) + crossing(point.y, a.y, b.y, side(point, a, b))
}

spec fn crossing(y: Int, start: Int, end: Int, side: Int) -> Int {
  if start <= y < end and side > 0 { 1 } else if end <= y < start and side < 0 { -1 } else { 0 }
}

// As the point slides, its ray sweeps a band. This is 1 or -1 for a corner in that band.
spec fn swept(from: Int, to: Int, y: Int, side: Int) -> Int {
  if from < y <= to and side < 0 { 1 } else if to < y <= from and side > 0 { -1 } else { 0 }
}

// The count only changes where an edge enters or leaves the band, or is crossed. The outline is
// closed, so in the end it has left the band as often as it has entered.
proof fn slide_along(shoe: Shoe, p: Point, q: Point, crossed: Int, edges: Int) {
  require 0 <= edges <= 31
  require every edge in 0..edges {
    if edge == crossed {
      cuts_across(p, q, corner(shoe, edge), corner(shoe, edge + 1))
    } else {
      not segments_meet(p, q, corner(shoe, edge), corner(shoe, edge + 1))
    }
  }

  spec (first, last) = (corner(shoe, 0), corner(shoe, edges))
  spec entries =
    swept(p.y, q.y, last.y, side(last, p, q)) - swept(p.y, q.y, first.y, side(first, p, q))
  spec change = windings_of(shoe, p, edges) - windings_of(shoe, q, edges) - entries
  claim change.abs() == if 0 <= crossed < edges { 1 } else { 0 }

  if edges > 0 {
    slide_along(shoe, p, q, crossed, edges - 1)
    slide_past(p, q, corner(shoe, edges - 1), last)
  }
}

// The same for one edge, from a to b, as the point slides from p to q.
proof fn slide_past(p: Point, q: Point, a: Point, b: Point) {
  spec (sp, sq, sa, sb) = (side(p, a, b), side(q, a, b), side(a, p, q), side(b, p, q))
  spec change = crossing(p.y, a.y, b.y, sp)
    - crossing(q.y, a.y, b.y, sq)
    - swept(p.y, q.y, b.y, sb)
    + swept(p.y, q.y, a.y, sa)
  claim if not segments_meet(p, q, a, b) { change == 0 }
  claim if cuts_across(p, q, a, b) { change.abs() == 1 }

  // The place where the two lines meet is both a mix of p and q, and a mix of a and b.
  prove sp - sq == sb - sa
  prove sp * q.x - sq * p.x == sb * a.x - sa * b.x
  prove sp * q.y - sq * p.y == sb * a.y - sa * b.y
  heights_decide(p.y, q.y, a.y, b.y, sp, sq, sa, sb)
  if min(sp, sq) <= 0 <= max(sp, sq) and min(sa, sb) <= 0 <= max(sa, sb) and sp != sq {
    shared_mix_overlaps(p.x, q.x, a.x, b.x, sp.abs(), sa.abs(), (sp - sq).abs())
  }
}

// Given that mix, the four heights and the four sides leave only a few cases.
proof fn heights_decide(p: Int, q: Int, a: Int, b: Int, sp: Int, sq: Int, sa: Int, sb: Int) {
  require sp - sq == sb - sa, sp * q - sq * p == sb * a - sa * b
  require if p == q and a == b { sp == sq }

  spec change =
    crossing(p, a, b, sp) - crossing(q, a, b, sq) - swept(p, q, b, sb) + swept(p, q, a, sa)
  claim if not (min(sp, sq) <= 0 <= max(sp, sq) and min(sa, sb) <= 0 <= max(sa, sb) and sp != sq) {
    change == 0
  }

  claim if are_opposite(sp, sq) and are_opposite(sa, sb) { change.abs() == 1 }
}
