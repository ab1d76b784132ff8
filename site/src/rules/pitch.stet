// The places to throw at. Lengths are in inches. A throw travels along x, and the origin is 40 feet
// from the pitcher.
import json { Json }
import ./geometry { Vector }

// Boards stand all round the pit. The one in front is low, so a shoe flies in over it.
pub const front_board = -36.5
pub const back_board = 19.0
pub const side_board = 16.0

// `carry` is the share of its speed that a shoe keeps as it lands, and `drag` is how fast a skid
// slows, in inches a second squared.
pub table Ground | title: Str | carry: F64 | drag: F64 {
  sand           | "sand"     | 0.7        | 140.0
  clay           | "clay"     | 0.6        | 190.0
  hardpan        | "hardpan"  | 0.78       | 125.0
}

// A stake that doesn't count is only there to get in the way.
pub data Stake { place: Vector, radius: F64 = 0.5, counts: Bool = true }

// `slope` pulls a skidding shoe to the pitcher's right, in the same units as a ground's drag.
pub table Pitch | title: Str     | ground: Ground | slope: F64 | note: Str {
  backyard      | "Backyard"     | :sand          | 0.0        | "Loose sand. Land short, and let it slide on."
  clay          | "Blue Clay"    | :clay          | 0.0        | "Damp clay cuts a skid to about half."
  twins         | "The Twins"    | :sand          | 0.0        | "Either stake counts, and each gets in the other's way."
  post          | "Fence Post"   | :clay          | 0.0        | "A post three inches thick. Will your opening take it?"
  hill          | "Hardpan Hill" | :hardpan       | 30.0       | "Fast ground that falls away to the right."
  gate          | "Gatekeeper"   | :sand          | 0.0        | "The black stake scores nothing, and stops wide shoes."
}

pub Pitch is Json

pub fn Pitch.stakes(self) -> List<Stake> {
  match self {
    :backyard | :clay | :hill => [stake_at(0.0, 0.0)]
    :twins => [stake_at(0.0, -2.1), stake_at(0.0, 2.1)]
    :post => [Stake { ..stake_at(0.0, 0.0), radius: 1.5 }]
    :gate => [stake_at(0.0, 0.0), Stake { ..stake_at(-5.0, 4.0), counts: false }]
  }
}

fn stake_at(x: F64, y: F64) -> Stake { Stake { place: Vector { x, y } } }
