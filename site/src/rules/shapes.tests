// Shoes for other tests to try, which are nothing like the ready-made ones. Few bars pass
// inspection, so each `any_` shoe is drawn from its seed until one does.
import random
import ./bar { Arm, Bar, Bend }
import ./bending { Grip }
import ./geometry { Vector }
import ./patterns { Pattern }
import ./shoe { Shoe }
import ./stamp

// Its arms cross, though its tips are far enough apart.
pub const crossed = Bar.symmetric([10, 20, 20, 20, 20, 20, 10, 10, 0, 0, 0, 0, 0, 0, 0])

// These are stamps, as in a link. Each S rings well on the ground that it's named for.
pub const s_for_clay = "282828283c3d40383739423936303c282828280e0d091315120712161e0e"
pub const s_for_sand = "28282828433639464132414345313628282828131d1b101420141311211d"

// The farrier's shoe, with both tips pulled down behind its balance point.
pub const deep_hooks = "242d323739393838383d4e50505030242d323739393838383d4e50505030"

pub fn stamped(text: Str) -> Shoe { stamp.read_shoe(text) else panic("it's legal") }

pub fn forged(bar: Bar) -> Shoe {
  Shoe.forge(bar) catch flaw { panic("the bar was refused as {flaw.name}") }
}

// The arms mirror each other, or make an S, or have nothing to do with each other.
pub fn any_bar(edit rng: random.Rng) -> Bar {
  left = any_arm(edit rng)
  match rng.below(4) {
    0 => Bar.symmetric(left)
    1 => Bar { left, right: left.map(bend => -bend) }
    else => Bar { left, right: any_arm(edit rng) }
  }
}

// A few arcs, many of them as tight as the bar allows.
fn any_arm(edit rng: random.Rng) -> Arm {
  var bends = List<Bend>()
  while bends.size < 15 {
    bend = rng.between(-50, 50).clamp(-40, 40)
    bends.grow_by(rng.between(1, 6), bend)
  }

  bends[..15]
}

pub fn any_shoe(seed: Int) -> Shoe {
  var rng = random.new(seed)
  loop {
    return Shoe.forge(any_bar(edit rng)) catch _ { continue }
  }
}

// A pattern whose tips have been dragged down inside it, together or one at a time.
pub fn any_hooks(seed: Int) -> Shoe {
  var rng = random.new(seed)
  loop {
    var bar = Pattern.all[rng.below(Pattern.all.size)].bar()
    is_mirrored = rng.chance(0.5)
    for (side, sign) in [(bending.Side.left, -1.0), (bending.Side.right, 1.0)] {
      target = Vector { x: sign * (0.9 + rng.float() * 2.4), y: -0.8 - rng.float() * 3.0 }
      bar = bending.bend(bar, Grip { side, joint: 15 }, target, is_mirrored)
    }

    return Shoe.forge(bar) catch _ { continue }
  }
}

// A shoe that opens upward, with straight walls that may close in to a neck and then flare.
pub fn any_funnel(seed: Int) -> Shoe {
  var rng = random.new(seed)
  loop {
    var headings = List.filled(rng.between(0, 4), 10)
    headings.grow_by(rng.between(0, 5), rng.between(60, 100))
    headings.grow_by(rng.between(0, 6), rng.between(80, 150))
    headings.grow_by(15 - headings.size, rng.between(40, 100))
    return Shoe.forge(Bar.symmetric(arm_along(headings))) catch _ { continue }
  }
}

// Turns toward each heading as fast as the bar can bend.
fn arm_along(headings: [Int]) -> Arm {
  var bends = List<Bend>()
  for heading in headings { bends.push((heading - bends.sum()).clamp(-40, 40)) }
  bends
}

// Whether the bar crosses the line between its tips, worked out by angles. As seen from the bar,
// the angle from one tip to the other jumps by a whole turn there, and nowhere else.
pub fn crosses_by_angles(shoe: Shoe) -> Bool {
  places = shoe.joints.map(joint => Vector { x: F64(joint.x), y: F64(joint.y) })
  var angles = List<F64>()
  for place in places {
    (left, right) = (places[0] - place, places[30] - place)
    sine = left.x * right.y - left.y * right.x
    if sine != 0.0 { angles.push(sine.atan2(left.dot(right)).to_degrees()) }
  }

  for i in 1..angles.size {
    if (angles[i] - angles[i - 1]).abs() > 180.0 { return true }
  }

  false
}
