// The two shoes that are picked for a showdown, and how it stands. None of it is saved.
import ../forge/workshop
import ../rules/bar { Bar }
import ../rules/shoe { Shoe }
import ../rules/showdown { Showdown }
import ./collection

// A hung shoe's bar, or none for whatever is on the anvil.
pub type Pick = Bar?

// It's `cleared` when one of its shoes has been changed or removed.
pub type Stage = ready | held(Showdown) | stopped | cleared

var chosen: List<Pick>? = none
pub var stage = Stage.ready

// The anvil takes the place of a shoe that's been removed.
pub live picks: List<Pick> = (@chosen else [collection.hanging.shoes.first()?.bar, none]).map(
  pick => collection.hanging.find(try pick)?.bar
)

pub live is_running = @stage is :held(showdown) and not showdown.is_over()

pub fn shoe_of(pick: Pick) -> Shoe {
  if pick is some(bar) and collection.hanging.find(bar) is some(hung) {
    hung.shoe()
  } else {
    workshop.shoe
  }
}

pub fn name_of(pick: Pick) -> Text {
  if pick is some(bar) and collection.hanging.find(bar) is some(hung) {
    hung.name
  } else {
    "The anvil's shoe"
  }
}

pub fn choose(place: Int, pick: Pick) {
  var both = copy @picks
  both[place] = pick
  (@chosen, @stage) = (both, :ready)
}

pub fn start() {
  // From here on, hanging a first shoe doesn't make it a pick.
  @chosen = copy @picks
  @stage = :held(Showdown(shoe_of(@picks[0]), shoe_of(@picks[1])))
}

pub fn stop() { @stage = :stopped }

task clear_on_change {
  restart on @picks, @picks.map(pick => pick else workshop.shoe.bar)

  if @stage is :held(_) { @stage = :cleared }
}

// It goes on in every room, but never holds up a pull on the bar.
task play {
  run while @is_running and workshop.pull is none

  loop {
    _ = await Window.next_frame()
    if @stage is :held(showdown) { @stage = :held(showdown.next()) }
  }
}
