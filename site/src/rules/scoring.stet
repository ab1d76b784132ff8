// How an inning is scored. Each side pitches two shoes, and ringers cancel before anything counts.

pub const ringer_points = 3

// Distances from the stake are measured in tenths of an inch, just as they're shown.
pub type Tenths = Int where it >= 0
pub const counting_distance = 60

pub type Lie = ringer | away(Tenths)

// The two shoes that one side pitched.
pub type Pair = [Lie; 2]

// What one side gets from an inning.
pub data Count { canceled: Int, live_ringers: Int, close_shoes: Int }

pub fn Count.points(self) -> Int { @live_ringers * ringer_points + @close_shoes }

pub fn ringers(pair: Pair) -> Int { pair.count(lie => lie == :ringer) }

// The rulebook's words, in its own numbers. Claims use these, and no helper of the code's.
spec fn rung(pair: Pair) -> Int {
  (if pair[0] == :ringer { 1 } else { 0 }) + (if pair[1] == :ringer { 1 } else { 0 })
}

spec fn close_shoes_due(own: Pair, other: Pair) -> Int {
  if rung(own) < rung(other) { 0 } else { point_due(own[0], other) + point_due(own[1], other) }
}

spec fn point_due(lie: Lie, other: Pair) -> Int {
  :away(gap) = lie else return 0
  if gap > 60 { return 0 }
  if other[0] is :away(theirs) and theirs <= gap { return 0 }
  if other[1] is :away(theirs) and theirs <= gap { return 0 }
  1
}

pub spec fn points_due(own: Pair, other: Pair) -> Int {
  3 * max(0, rung(own) - rung(other)) + close_shoes_due(own, other)
}

pub fn count(own: Pair, other: Pair) -> Count {
  // Ringers cancel one for one, and only those that are left are worth anything.
  claim result.canceled == min(rung(own), rung(other))
  claim result.live_ringers == rung(own) - result.canceled

  // Unless its side has fewer ringers, a miss scores 1 if it's within 6 inches, and closer than
  // each of the other side's.
  claim result.close_shoes == close_shoes_due(own, other)
  claim result.points() == points_due(own, other)

  canceled = min(ringers(own), ringers(other))
  is_outrung = ringers(other) > canceled
  Count {
    canceled,
    live_ringers: ringers(own) - canceled,
    close_shoes: if is_outrung { 0 } else { own.count(lie => is_closest(lie, other)) },
  }
}

// Whether a shoe is close enough to count, and nearer than each of the other side's that isn't a
// ringer.
fn is_closest(lie: Lie, other: Pair) -> Bool {
  :away(distance) = lie else return false
  distance <= counting_distance and other.all(rival => match rival {
    :ringer => true
    :away(rival_distance) => distance < rival_distance
  })
}

pub fn points(own: Pair, other: Pair) -> Int { count(own, other).points() }

pub proof fn an_inning_is_fair(own: Pair, other: Pair) {
  spec lead = rung(own) - rung(other)

  // At most one side scores, and never the one with fewer ringers.
  claim points(own, other) == 0 or points(other, own) == 0
  claim if lead < 0 { points(own, other) == 0 }

  // Each ringer that's left is worth three, and no other shoe is worth more than one.
  claim if lead >= 0 { 3 * lead <= points(own, other) <= 3 * lead + 2 - rung(own) }

  // It makes no difference which of a side's shoes was pitched first.
  claim points([own[1], own[0]], other) == points(own, other)
  claim points(own, [other[1], other[0]]) == points(own, other)
}

// Nobody would ever wish that a ringer had missed, or that a miss had been wider.
pub proof fn a_better_shoe_never_costs(first: Lie, near: Tenths, far: Tenths, other: Pair) {
  require near <= far

  claim points([first, :ringer], other) >= points([first, :away(near)], other)
  claim points([first, :away(near)], other) >= points([first, :away(far)], other)
  claim points(other, [first, :ringer]) <= points(other, [first, :away(near)])
}
