// A shoe as a rigid body, with its weight spread evenly along the bar. Its mass counts as 1.
import ./bar { bar_width }
import ./geometry { Vector }

pub const half_width = geometry.inches(bar_width) / 2.0

// Where a shoe's balance point is, and how far it has turned clockwise, in radians.
pub data Pose { place: Vector, angle: F64 }

pub fn Pose.to_pit(self, offset: Vector) -> Vector { @place + offset.rotate(direction(@angle)) }

pub fn Pose.to_shoe(self, place: Vector) -> Vector { (place - @place).rotate(direction(-@angle)) }

pub fn direction(angle: F64) -> Vector { Vector { x: angle.cos(), y: angle.sin() } }

// `balance` is in the bar's own coordinates, and `joints` and `middles` are measured from it.
pub data Body {
  balance: Vector,
  joints: List<Vector>,
  middles: List<Vector>,
  inertia: F64,
  reach: F64,
}

pub fn Body.new(points: [geometry.Point]) -> Body {
  places = points.map(point => point.in_inches())
  links = List.filled_by(places.size - 1, i => (places[i] + places[i + 1]) / 2.0)
  var balance = Vector.zero()
  for middle in links { balance += middle / F64(links.size) }

  joints = places.map(place => place - balance)
  middles = links.map(middle => middle - balance)
  var inertia = 0.0, reach = 0.0
  for middle in middles { inertia += middle.length_squared() / F64(middles.size) }
  for joint in joints { reach = max(reach, joint.length() + half_width) }

  Body { balance, joints, middles, inertia, reach }
}

// The place on the center line that's nearest to some point, and the link that it's on.
pub data Nearest { place: Vector, link: Int, distance: F64 }

pub fn Body.nearest_to(self, point: Vector) -> Nearest {
  var best = 0, least = F64.infinity()
  for link in 0..@middles.size {
    squared = (@nearest_on(link, point) - point).length_squared()
    if squared < least { (best, least) = (link, squared) }
  }

  Nearest { place: @nearest_on(best, point), link: best, distance: least.sqrt() }
}

fn Body.nearest_on(self, link: Int, point: Vector) -> Vector {
  (start, span) = (@joints[link], @joints[link + 1] - @joints[link])
  start + span * ((point - start).dot(span) / span.length_squared()).clamp(0.0, 1.0)
}
