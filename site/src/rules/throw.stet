// What a pitcher means to do, and how far the hand strays from it.
import json { Json }
import random
import ./body { Pose }
import ./flight { Release }
import ./geometry { Vector }

// The stake is 40 feet away.
pub const stake_distance = 480

pub const shortest = 462
pub const longest = 492
pub const most_turn = 900
pub const turn_step = 5
pub const widest_line = 16

// Inches from the pitcher to where the shoe should land.
pub type Distance = Int where shortest <= it <= longest

// Degrees clockwise, in the air. A shoe leaves the hand open to the left, so it arrives open to the
// stake after a quarter turn, and after each whole turn more.
pub type Turn = Int where 0 <= it <= most_turn

// Half inches to the pitcher's right.
pub type Line = Int where -widest_line <= it <= widest_line

pub data Aim { distance: Distance = 470, turn: Turn = 450, line: Line = 0 }
pub Aim is Json

// The same `luck` always makes the hand stray in the same way, so a throw can be played again.
pub data Throw { aim: Aim, luck: Int }
pub Throw is Json

pub const kinds_of_luck = 1_000_000_000

// How much a hand strays, compared with the player's.
pub const usual_shake = 1.0

// No two spots of ground are quite alike, so even a steady hand can't count on the length of a
// skid.
const roughness = 0.09

pub fn Aim.target(self) -> Pose {
  Pose {
    place: Vector { x: F64(@distance - stake_distance), y: F64(@line) / 2.0 },
    angle: F64(@turn).to_radians(),
  }
}

// The nearest aim that lands at this place.
pub fn Aim.moved_to(self, place: Vector) -> Aim {
  Aim {
    distance: (place.x + F64(stake_distance)).round().to_int_clamped(shortest, longest),
    turn: @turn,
    line: (place.y * 2.0).round().to_int_clamped(-widest_line, widest_line),
  }
}

// The nearest aim whose shoe lands with its front toward this place.
pub fn Aim.turned_toward(self, place: Vector) -> Aim {
  offset = place - @target().place
  change = (offset.x.atan2(-offset.y).to_degrees() - F64(@turn) + 180.0).floor_mod(360.0) - 180.0
  steps = ((F64(@turn) + change) / F64(turn_step)).round().to_int_clamped(0, most_turn / turn_step)
  Aim { ..self, turn: steps * turn_step }
}

// The standard deviation of each part of a landing. Spin holds a shoe on its line, but the more it
// turns, the harder it is to land at the right angle.
pub fn Aim.spread(self) -> Pose {
  turns = F64(@turn) / 360.0
  Pose {
    place: Vector { x: 3.0, y: 0.6 + 1.2 / (1.0 + 2.0 * turns) },
    angle: (5.0 + 4.0 * turns).to_radians(),
  }
}

pub fn Throw.release(self, shake: F64) -> Release {
  var rng = random.new(@luck)
  (target, spread) = (@aim.target(), @aim.spread())
  strays = List.filled_by(4, _ => rng.normal().clamp(-2.5, 2.5))
  landing = Pose {
    place: target.place + spread.place * Vector { x: strays[0], y: strays[1] } * shake,
    angle: target.angle + spread.angle * strays[2] * shake,
  }

  Release { landing, liveliness: 1.0 + roughness * strays[3] }
}
