// The player's shoe, the steps that led to it, and the pull that's being made on it.
import json { Json }
import storage
import ../rules/bar { Bar }
import ../rules/bending { Grip }
import ../rules/geometry { Vector }
import ../rules/history { History, Step }
import ../rules/patterns { Pattern }
import ../rules/shoe { Flaw, Shoe }

data Saved { bar: Bar = Pattern.farrier.bar(), is_mirrored: Bool = true }
Saved is Json

// `offset` leads from the pointer to the grip, so that the bar doesn't jump when it's picked up.
pub data Pull { grip: Grip, pointer: Int, offset: Vector, draft: Bar }

live saved = storage.slot("shoe", Saved {}, on.outside_change: let_go())

// The steps have a slot of their own, so that no damage to them can stop the shoe from opening.
live saved_steps = storage.slot<History?>("steps", none)

// The shoe may have been saved without its step, as when there was room for only one of them. It
// then counts as the latest step.
live history = ending_at(Step(@shoe.bar, @is_mirrored), @saved_steps.value)

fn ending_at(present: Step, steps: History?) -> History {
  var caught_up = copy steps else return History { present }
  caught_up.record(present)
  caught_up
}

pub var pull: Pull? = none

// Why the latest change was refused, if it was.
pub var refusal: Flaw? = none

// Storage can be edited by hand, so even a saved bar is inspected.
pub live shoe = Shoe.forge(@saved.value.bar) catch _ { Pattern.farrier.shoe() }
pub live is_mirrored = @saved.value.is_mirrored
pub live can_undo = @history.can_undo()
pub live can_redo = @history.can_redo()

pub fn start_pull(grip: Grip, pointer: Int, place: Vector) {
  if @pull is not none { return }
  @refusal = none
  @pull = Pull { grip, pointer, offset: grip.place_on(@shoe.bar) - place, draft: @shoe.bar }
}

// Each draft is bent afresh from the shoe, so going back to where the pull began undoes it.
pub fn move_pull(pointer: Int, place: Vector) {
  if @pull is some(pull) and pull.pointer == pointer {
    draft = bending.bend(@shoe.bar, pull.grip, place + pull.offset, @is_mirrored)
    @pull = Pull { ..pull, draft }
  }
}

pub fn finish_pull(pointer: Int) {
  if @pull is some(pull) and pull.pointer == pointer { reshape(pull.draft, @is_mirrored) }
}

pub fn cancel_pull() { @pull = none }

pub fn nudge(grip: Grip, by: Vector) {
  reshape(bending.bend(@shoe.bar, grip, grip.place_on(@shoe.bar) + by, @is_mirrored), @is_mirrored)
}

pub fn start_from(bar: Bar) { reshape(bar, bar.left == bar.right) }

pub fn set_mirrored(is_mirrored: Bool) { @saved.change(it => it.is_mirrored = is_mirrored) }

// Every new shape comes through here, and one with a flaw leaves the shoe as it was.
fn reshape(bar: Bar, is_mirrored: Bool) {
  read_again()
  @pull = none
  @refusal = shoe.flaw_of(bar)
  if @refusal is not none or bar == @shoe.bar { return }

  var steps = copy @history
  steps.record(Step(bar, is_mirrored))
  save(bar, steps)
}

pub fn undo() {
  read_again()
  var steps = copy @history
  if steps.undo() is some(restored) { save(restored.bar, steps) }
}

pub fn redo() {
  read_again()
  var steps = copy @history
  if steps.redo() is some(restored) { save(restored.bar, steps) }
}

// Another tab may have made steps that this one hasn't heard of, and they mustn't be saved over.
fn read_again() {
  @saved.read_again()
  @saved_steps.read_again()
}

// The shoe goes first, so that it gets whatever room is left.
fn save(bar: Bar, take steps: History) {
  let_go()
  @saved.set(Saved { bar, is_mirrored: steps.present.is_mirrored })
  @saved_steps.set(steps)
}

fn let_go() { (@pull, @refusal) = (none, none) }
