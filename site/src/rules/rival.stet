// The people to play against.
import json { Json }
import ./bar { Bar }
import ./patterns { Pattern }

// `shake` is how much the rival's hand strays, where the player's is 1.
pub table Rival | title: Str    | shake: F64 | note: Str {
  pip           | "Cousin Pip"  | 1.5        | "Took it off a pony. Has an unsteady hand."
  marge         | "Marge"       | 1.2        | "League champion. Swears by big hooks."
  smith         | "The Smith"   | 0.9        | "Forty years at the anvil, and seldom misses."
  friend        | "Your friend" | 1.0        | "The shoe from your link, in a hand as steady as yours."
}

pub Rival is Json

// A friend has no shoe until they send one.
pub fn Rival.bar(self) -> Bar? {
  match self {
    :pip => Pattern.farrier.bar()
    :marge => Bar.symmetric([0, 4, 8, 12, 15, 13, 11, 8, 6, 3, 2, 2, 6, 40, 40])
    :smith => Bar.symmetric([25, 1, 0, 0, 0, 0, 14, 14, 13, 15, 18, 13, 18, -16, -3])
    :friend => none
  }
}
