// Throws a shoe at the coach's aim, for the figures that the forge and the rack show.
import ../rules/bar { Bar }
import ../rules/coach { Search }
import ../rules/pitch { Pitch }
import ../rules/shoe { Shoe }
import ../rules/throw { Aim }
import ../rules/verdict { Fate, ringers_among }

// Every shoe gets the same luck, so a difference between two is down to their shapes. It isn't the
// luck that the coach chose the aim by, which would flatter it.
const first_luck = 1000
pub const throws = 100

// The work is cut up this finely so that it never holds up a pull on the bar.
const search_steps_per_frame = 8
const throws_per_frame = 50

pub data Trial { key pitch: Pitch, aim: Aim, fates: List<Fate> }
pub data Results { bar: Bar, trials: List<Trial> = [] }

pub fn Trial.ringers(self) -> Int { ringers_among(@fates) }

pub fn Results.is_complete(self) -> Bool { @trials.size == Pitch.all.size }

pub fn Results.percent(self) -> Int {
  ringers = @trials.sum(trial => trial.ringers())
  (F64(ringers) * 100.0 / F64(throws * Pitch.all.size)).round().to_int_clamped(0, 100)
}

// Tries the shoe on each pitch that `so_far` lacks. The caller may be stopped at any frame, so it's
// given the results to `keep` after every pitch, and can go on from those later.
pub fn try_the_rest(shoe: Shoe, take so_far: Results, keep: fn(Results)) {
  for pitch in Pitch.all[so_far.trials.size..] {
    so_far.trials.push(await try_on(shoe, pitch))
    keep(so_far)
  }
}

fn try_on(shoe: Shoe, pitch: Pitch) -> Trial {
  var search = Search(shoe, pitch), found: Aim? = none
  while found is none {
    _ = await Window.next_frame()
    for _ in 0..search_steps_per_frame { found = search.step() }
  }

  var trial = Trial { pitch, aim: found else panic("the search has ended"), fates: [] }
  while trial.fates.size < throws {
    _ = await Window.next_frame()
    shots = coach.volley(shoe, pitch, trial.aim, throws_per_frame, first_luck + trial.fates.size)
    trial.fates.append(shots.map(shot => shot.fate))
  }

  trial
}
