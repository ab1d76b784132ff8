// Ready-made shapes, for the player to start from and for the rivals to pitch.
import ./bar { Bar }
import ./shoe { Shoe }

pub table Pattern | title: Str {
  farrier         | "Farrier"
  league          | "League"
  crab            | "Crab"
  lyre            | "Lyre"
  moon            | "Half moon"
  crook           | "Crook"
}

pub fn Pattern.bar(self) -> Bar {
  match self {
    :farrier => Bar.symmetric([4, 10, 13, 15, 15, 13, 10, 8, 5, 4, 3, 2, 2, 1, 0])
    :league => Bar.symmetric([2, 6, 10, 14, 16, 14, 12, 9, 6, 4, 3, 2, 2, 20, 40])
    :crab => Bar.symmetric([0, 2, 4, 8, 12, 16, 18, 16, 12, 8, 8, 16, 30, 40, 40])
    :lyre => Bar.symmetric([2, 8, 14, 20, 22, 20, 16, 12, 4, -6, -16, -20, -14, -6, -2])
    :moon => Bar.symmetric([4, 9, 9, 9, 9, 9, 8, 8, 8, 8, 8, 8, 8, 8, 8])
    :crook => Bar {
      left: [4, 12, 16, 18, 16, 10, 6, 2, 0, 0, 0, 0, -4, -6, -6],
      right: [2, 6, 10, 14, 16, 14, 12, 10, 8, 8, 10, 16, 30, 40, 40],
    }
  }
}

pub fn Pattern.shoe(self) -> Shoe {
  Shoe.forge(@bar()) catch _ { panic("every pattern passes inspection") }
}
