// How a moving shoe answers to the ground, and to whatever it hits.
import ./body { Body, Pose, direction }
import ./geometry { Vector }

// How much steel grips what it hits, as a share of the blow.
const grip = 0.3

pub data Motion { pose: Pose, velocity: Vector, spin: F64 }

// Something overlaps the shoe by `depth` at `place`, and pushes it along `normal`.
pub data Contact { place: Vector, normal: Vector, depth: F64 }

// Twice the kinetic energy.
pub fn Motion.energy(self, body: Body) -> F64 {
  @velocity.length_squared() + body.inertia * @spin * @spin
}

pub fn Motion.advance(edit self, seconds: F64) {
  @pose.place += @velocity * seconds
  @pose.angle += @spin * seconds
}

fn Motion.velocity_at(self, arm: Vector) -> Vector { @velocity + arm.perpendicular() * @spin }

// Each link drags against the way that it's moving, so the outline decides how a spin dies away.
// `slowing` is the speed that a shoe with no spin would lose.
pub fn Motion.skid(edit self, body: Body, slowing: F64) {
  turned = direction(@pose.angle)
  var force = Vector.zero(), torque = 0.0
  for middle in body.middles {
    arm = middle.rotate(turned)
    sliding = @velocity_at(arm)
    drag = sliding / -max(sliding.length(), slowing)
    force += drag
    torque += arm.cross(drag)
  }

  share = slowing / F64(body.middles.size)
  @velocity += force * share
  @spin += torque * share / body.inertia
}

// Moves the shoe out of the contact and bounces it. Returns how fast the two were closing.
pub fn Motion.rebound(edit self, body: Body, contact: Contact, bounce: F64) -> F64 {
  arm = contact.place - @pose.place
  normal = contact.normal
  shift = contact.depth / give(body, arm, normal)
  @pose.place += normal * shift
  @pose.angle += arm.cross(normal) * shift / body.inertia

  closing = -@velocity_at(arm).dot(normal)
  if closing <= 0.0 { return 0.0 }
  blow = (1.0 + bounce) * closing / give(body, arm, normal)
  @push(body, arm, normal * blow)

  tangent = normal.perpendicular()
  to_stop_sliding = -@velocity_at(arm).dot(tangent) / give(body, arm, tangent)
  @push(body, arm, tangent * to_stop_sliding.clamp(-grip * blow, grip * blow))
  closing
}

// The speed that a point gains from a unit push on it. A push that's off the balance point also
// turns the shoe, so it meets less resistance.
fn give(body: Body, arm: Vector, along: Vector) -> F64 {
  1.0 + arm.cross(along) * arm.cross(along) / body.inertia
}

fn Motion.push(edit self, body: Body, arm: Vector, impulse: Vector) {
  @velocity += impulse
  @spin += arm.cross(impulse) / body.inertia
}
