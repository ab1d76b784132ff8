// Pulls one joint of the bar toward a place. Only bends ever change, so whatever this works out,
// the bar keeps its length.
import ./bar { Arm, Bar, link_length, links_per_arm, sharpest_bend }
import ./body { direction }
import ./geometry { Vector }

pub type Side = left | right

// Joints are numbered from the toe, so the last is the tip.
pub type Joint = Int where 1 <= it <= links_per_arm

pub data Grip { side: Side, joint: Joint }

// The grips are closer together near the tip, where hooks are made.
const gripped_joints: List<Joint> = [3, 6, 9, 11, 13, 15]

pub const grips: List<Grip> = gripped_joints.reversed().map(joint => Grip { side: :left, joint })
  + gripped_joints.map(joint => Grip { side: :right, joint })

pub fn Grip.place_on(self, bar: Bar) -> Vector {
  bar.joints()[if @side == :left { links_per_arm - @joint } else { links_per_arm + @joint }]
    .in_inches()
}

// If the bend is mirrored, the other arm becomes a copy of the one that's pulled.
pub fn bend(bar: Bar, grip: Grip, target: Vector, is_mirrored: Bool) -> Bar {
  arm = match grip.side {
    :left => pull(bar.left, grip.joint, Vector { x: -target.x, y: target.y })
    :right => pull(bar.right, grip.joint, target)
  }

  if is_mirrored { return Bar.symmetric(arm) }
  if grip.side == :left { Bar { ..bar, left: arm } } else { Bar { ..bar, right: arm } }
}

// The bar is hottest just behind the grip, and bends most there. Whatever lies beyond the grip is
// carried along, since letting it swing would turn a small pull at the toe into a wild one at the
// tip.
fn pull(arm: Arm, joint: Joint, target: Vector) -> Arm {
  var bends = arm.map(degrees => F64(degrees).to_radians())
  before = trace(bends)

  hot_links = min(3.0, 1.0 + F64(links_per_arm - joint) / 3.0)
  behind = List.filled_by(links_per_arm, i => if i < joint {
    0.004 + (F64(i + 1 - joint) / hot_links).exp()
  } else {
    0.0
  })

  reach(edit bends, behind, joint, target)

  moved = trace(bends)[joint] - before[joint]
  beyond = List.filled_by(links_per_arm, i => if i < joint { 0.0 } else { 1.0 })
  reach(edit bends, beyond, links_per_arm, before[links_per_arm] + moved)

  in_whole_degrees(bends)
}

// Moves a joint toward the target in small steps, by damped least squares. Each bend gives way in
// proportion to its softness.
fn reach(edit bends: [F64], softness: [F64], joint: Joint, target: Vector) {
  limit = F64(sharpest_bend).to_radians()
  for _ in 0..80 {
    places = trace(bends)
    wanted = target - places[joint]
    levers = List.filled_by(bends.size, i => (places[i] - places[joint]).perpendicular())
    force = force_for(wanted * (0.3 / max(0.3, wanted.length())), levers, softness)
    for i, lever in levers {
      bends[i] = (bends[i] + softness[i] * lever.dot(force)).clamp(-limit, limit)
    }
  }
}

// Solves the two equations for the force that would move the joint by `step`.
fn force_for(step: Vector, levers: [Vector], softness: [F64]) -> Vector {
  damping = 0.4
  var xx = damping, xy = 0.0, yy = damping
  for i, lever in levers {
    xx += softness[i] * lever.x * lever.x
    xy += softness[i] * lever.x * lever.y
    yy += softness[i] * lever.y * lever.y
  }

  Vector { x: yy * step.x - xy * step.y, y: xx * step.y - xy * step.x } / (xx * yy - xy * xy)
}

fn trace(bends: [F64]) -> List<Vector> {
  var places: List<Vector> = [Vector.zero()], heading = 0.0
  for i, angle in bends {
    heading -= angle
    places.push(places[i] + direction(heading) * geometry.inches(link_length))
  }

  places
}

// Each bend makes up for the rounding of those before it, so the tip stays put.
fn in_whole_degrees(bends: [F64]) -> Arm {
  var rounded = List<bar.Bend>(), owed = 0.0
  for angle in bends {
    owed += angle.to_degrees()
    degrees = owed.round().to_int_clamped(-sharpest_bend, sharpest_bend)
    rounded.push(degrees)
    owed -= F64(degrees)
  }

  rounded
}
