// A shoe is a bar that has passed inspection. Only a Shoe can be thrown.
import ./bar { Bar, bar_width, link_count }
import ./geometry { Point, is_within, segments_meet, side_of, squared_distance }

// The opening is the clear space between the tips. It has to let in a common stake, and a bar
// that's open much wider than a hand is just a bent bar.
pub const narrowest_opening = 1200
pub const widest_opening = 6000

pub type Flaw = crosses_itself | touches_itself | too_narrow | too_wide

pub type Shoe { pub readonly bar: Bar, pub readonly joints: List<Point> }
  // A shoe is saved and shared as its bar, so that has to be the one that was inspected.
  claim @joints == @bar.joints()
  claim @joints.size == link_count + 1
  claim every i in 0..link_count { bar.is_link(@joints[i], @joints[i + 1]) }
  claim never_crosses(@joints)
  claim never_touches(@joints)
  claim has_opening(@joints)

// No link meets another, apart from its two neighbors.
spec fn never_crosses(joints: [Point]) -> Bool {
  every later in 2..link_count {
    every earlier in 0..later - 1 {
      not segments_meet(joints[earlier], joints[earlier + 1], joints[later], joints[later + 1])
    }
  }
}

// No joint is within the bar's width, 0.6 inches, of a link with three or more others between them.
spec fn never_touches(joints: [Point]) -> Bool {
  every joint in 0..=link_count {
    every link in 0..link_count {
      if link >= joint + 3 or link + 1 <= joint - 3 {
        not is_within(600, joints[joint], joints[link], joints[link + 1])
      }
    }
  }
}

// From 1.2 to 6 inches are clear between the tips, so their centers are 0.6 inches further apart.
spec fn has_opening(joints: [Point]) -> Bool {
  1800 * 1800 <= squared_distance(joints[0], joints[link_count]) <= 6600 * 6600
}

pub fn Shoe.forge(bar: Bar) -> Shoe fails Flaw {
  claim if succeeds { result.bar == bar and result.joints == bar.joints() }
  claim succeeds
    == (never_crosses(bar.joints()) and has_opening(bar.joints()) and never_touches(bar.joints()))

  joints = bar.joints()
  if find_crossing(joints) is not none { fail Flaw.crosses_itself }
  if opening_flaw(joints) is some(flaw) { fail flaw }
  if find_touch(joints) is not none { fail Flaw.touches_itself }

  Shoe { bar, joints }
}

fn opening_flaw(joints: [Point]) -> Flaw? {
  span = squared_distance(joints[0], joints[link_count])
  (least, most) = (narrowest_opening + bar_width, widest_opening + bar_width)
  if span < least * least { return :too_narrow }
  if span > most * most { return :too_wide }
  none
}

pub fn flaw_of(bar: Bar) -> Flaw? {
  _ = Shoe.forge(bar) catch flaw { return flaw }
  none
}

// Returns a joint that's next to where the center line crosses itself.
pub fn find_crossing(joints: [Point]) -> Point? {
  require joints.size == link_count + 1

  claim (result is none) == never_crosses(joints)

  for later in 2..link_count {
    for earlier in 0..later - 1 {
      if segments_meet(joints[earlier], joints[earlier + 1], joints[later], joints[later + 1]) {
        return joints[later]
      }
    }
  }

  none
}

// Returns a joint where the bar's thickness runs into a part that's more than two links away.
pub fn find_touch(joints: [Point]) -> Point? {
  require joints.size == link_count + 1

  claim (result is none) == never_touches(joints)

  for i, joint in joints {
    for link in 0..link_count {
      is_neighbor = i - 3 <= link <= i + 2
      if not is_neighbor and is_within(bar_width, joint, joints[link], joints[link + 1]) {
        return joint
      }
    }
  }

  none
}

// The clear space between the tips, in inches.
pub fn opening_of(joints: [Point]) -> F64 {
  span = (joints[link_count].in_inches() - joints[0].in_inches()).length()
  max(0.0, span - geometry.inches(bar_width))
}

// The opening as the player reads it, in tenths of an inch. One that's refused is never rounded
// onto a limit.
pub fn shown_opening(joints: [Point]) -> Int {
  require joints.size == link_count + 1

  // It reads from 1.2 to 6.0 exactly when it's allowed.
  claim (12 <= result <= 60) == has_opening(joints)

  tenths = (opening_of(joints) * 10.0).round().to_int_clamped(low: 0)
  (least, most) = (narrowest_opening / 100, widest_opening / 100)
  flaw = opening_flaw(joints) else return tenths.clamp(least, most)
  if flaw == :too_narrow { min(tenths, least - 1) } else { max(tenths, most + 1) }
}

// Whether the bar passes from one side of the line between its tips to the other, as an S does. It
// may run along the line on its way, but one that only touches it and turns back hasn't crossed.
pub fn Shoe.crosses_tip_line(self) -> Bool {
  (left, right) = (@joints[0], @joints[link_count])
  var last_side = 0
  for i in 1..link_count {
    side = side_of(@joints[i], left, right)
    has_changed_sides = last_side < 0 < side or side < 0 < last_side
    if has_changed_sides and segments_meet(@joints[i - 1], @joints[i], left, right) { return true }
    if side != 0 { last_side = side }
  }

  false
}
