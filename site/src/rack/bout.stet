// The two shoes that are chosen for a showdown, and how it stands. None of it is saved.
import ../forge/workshop
import ../rules/showdown { Showdown }
import ./collection
import ./shoe_choice { ShoeChoice, shoe_of, still_hung }

// It's `cleared` when one of its shoes has been changed or removed.
pub type Stage = ready | held(Showdown) | stopped | cleared

var chosen: List<ShoeChoice>? = none
pub var stage = Stage.ready

pub live contenders: List<ShoeChoice> =
  (@chosen else [collection.hanging.shoes.first()?.bar, none]).map(choice => still_hung(choice))

pub live is_running = @stage is :held(showdown) and not showdown.is_over()

pub fn choose(place: Int, choice: ShoeChoice) {
  var both = copy @contenders
  both[place] = choice
  (@chosen, @stage) = (both, :ready)
}

pub fn start() {
  // From here on, hanging a first shoe doesn't make it a contender.
  @chosen = copy @contenders
  @stage = :held(Showdown(shoe_of(@contenders[0]), shoe_of(@contenders[1])))
}

pub fn stop() { @stage = :stopped }

task clear_on_change {
  restart on @contenders, @contenders.map(choice => choice else workshop.shoe.bar)

  if @stage is :held(_) { @stage = :cleared }
}

// It goes on in every room, but never holds up a pull on the bar.
task play {
  run while @is_running and workshop.pull is none

  loop {
    _ = await Window.next_frame()
    if @stage is :held(showdown) { @stage = :held(showdown.next()) }
  }
}
