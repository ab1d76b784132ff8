// The player's aim on each pitch. What's found in practice is there again in a match. A hung shoe's
// aims are kept with it on the rack, and those that all other shapes share are kept here.
import storage
import ../rack/collection
import ../rules/bar { Bar }
import ../rules/pitch { Pitch }
import ../rules/rack { Aims }
import ../rules/throw { Aim }

live shared = storage.slot("aims", Aims {})

pub fn aim_on(pitch: Pitch, bar: Bar) -> Aim {
  collection.hanging.aim_on(pitch, bar, @shared.value)
}

pub fn set_aim(pitch: Pitch, bar: Bar, aim: Aim) {
  // Another tab may have just hung this shape, or removed it.
  collection.read_again()
  if aim == aim_on(pitch, bar) { return }
  if collection.hanging.find(bar) is none {
    @shared.change(it => it.by_pitch[pitch] = aim)
  } else {
    _ = collection.set_aims(bar, [(pitch, aim)])
  }
}

pub fn newest_shared() -> Aims {
  @shared.read_again()
  @shared.value
}
