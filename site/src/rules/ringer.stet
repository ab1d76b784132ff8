// What makes a ringer. The stake is given in the shoe's own coordinates, so it's judged against the
// very joints that the shoe was forged with.
import ./bar { link_count }
import ./geometry { Point, is_within, side_of }
import ./ringer_proofs { windings_of }
import ./shoe { Shoe }

// A shoe is `on_the_line` if it surrounds the stake, but a line between its tips would touch it.
pub type Hold = outside | on_the_line | ringer

pub fn hold_on(shoe: Shoe, stake: Point, radius: Int) -> Hold {
  spec tips_clear = not is_within(radius, stake, shoe.joints[0], shoe.joints[link_count])
  claim (result == :ringer) == (surrounds(shoe, stake) and tips_clear)
  claim (result == :outside) == not surrounds(shoe, stake)

  // A shoe that lies wholly to one side of the stake is never called a ringer.
  claim if result == :ringer {
    shoe.joints.any(joint => joint.y <= stake.y) and shoe.joints.any(joint => joint.y > stake.y)
  }

  claim if result == :ringer {
    shoe.joints.any(joint => joint.x <= stake.x) and shoe.joints.any(joint => joint.x >= stake.x)
  }

  if not surrounds(shoe, stake) { return :outside }
  if is_within(radius, stake, shoe.joints[0], shoe.joints[link_count]) { return :on_the_line }
  :ringer
}

// Whether the bar, closed by the line between its tips, winds around the point.
// ringer_proofs.stet shows what that count means.
pub fn surrounds(shoe: Shoe, point: Point) -> Bool {
  claim result == (windings_of(shoe, point, 31) != 0)

  claim if result {
    shoe.joints.any(joint => joint.y <= point.y) and shoe.joints.any(joint => joint.y > point.y)
  }

  claim if result {
    shoe.joints.any(joint => joint.x <= point.x) and shoe.joints.any(joint => joint.x >= point.x)
  }

  joints = shoe.joints
  var windings = 0
  for i in 0..link_count {
    invariant windings == windings_of(shoe, point, i)

    // If the whole shoe is to the right, the ray meets every crossing of its level, and they
    // cancel.
    invariant if joints.all(joint => joint.x > point.x) {
      windings == level(joints[i], point) - level(joints[0], point)
    }

    windings += ray_crossing(point, joints[i], joints[i + 1])
  }

  windings += ray_crossing(point, joints[link_count], joints[0])
  proof unfold windings_of(shoe, point, 31)
  prove windings == windings_of(shoe, point, 31)
  windings != 0
}

spec fn level(joint: Point, point: Point) -> Int {
  if joint.y > point.y { 1 } else { 0 }
}

// Follows a ray from the point to the right. This is 1 if the segment from a to b crosses it going
// down, and -1 if it does so going up.
fn ray_crossing(point: Point, a: Point, b: Point) -> Int {
  claim if level(a, point) == level(b, point) or max(a.x, b.x) < point.x { result == 0 }
  claim if min(a.x, b.x) > point.x { result == level(b, point) - level(a, point) }

  if a.y <= point.y < b.y and side_of(point, a, b) > 0 { return 1 }
  if b.y <= point.y < a.y and side_of(point, a, b) < 0 { return -1 }
  0
}
