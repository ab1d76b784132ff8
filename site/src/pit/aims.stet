// The player's aim on each pitch. What's found in practice is there again in a match.
import json { Json }
import storage
import ../rules/pitch { Pitch }
import ../rules/throw { Aim }

data Aims { by_pitch: Map<Pitch, Aim> = Map() }
Aims is Json

live saved = storage.slot("aims", Aims {})

pub fn aim_on(pitch: Pitch) -> Aim { @saved.value.by_pitch.get(pitch) else Aim {} }

pub fn set_aim(pitch: Pitch, aim: Aim) {
  if aim != aim_on(pitch) { @saved.change(it => it.by_pitch[pitch] = aim) }
}
