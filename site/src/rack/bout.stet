// The two shoes that are picked for a showdown, and how it stands. None of it is saved.
import ../forge/workshop
import ../rules/showdown { Showdown }
import ./collection
import ./picks { Pick, shoe_of, still_hung }

// It's `cleared` when one of its shoes has been changed or removed.
pub type Stage = ready | held(Showdown) | stopped | cleared

var chosen: List<Pick>? = none
pub var stage = Stage.ready

pub live picks: List<Pick> =
  (@chosen else [collection.hanging.shoes.first()?.bar, none]).map(pick => still_hung(pick))

pub live is_running = @stage is :held(showdown) and not showdown.is_over()

pub fn choose(place: Int, pick: Pick) {
  var both = copy @picks
  both[place] = pick
  (@chosen, @stage) = (both, :ready)
}

pub fn start() {
  // From here on, hanging a first shoe doesn't make it a pick.
  @chosen = copy @picks
  @stage = :held(Showdown(shoe_of(@picks[0]), shoe_of(@picks[1])))
}

pub fn stop() { @stage = :stopped }

task clear_on_change {
  restart on @picks, @picks.map(pick => pick else workshop.shoe.bar)

  if @stage is :held(_) { @stage = :cleared }
}

// It goes on in every room, but never holds up a pull on the bar.
task play {
  run while @is_running and workshop.pull is none

  loop {
    _ = await Window.next_frame()
    if @stage is :held(showdown) { @stage = :held(showdown.next()) }
  }
}
