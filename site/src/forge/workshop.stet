// The player's shoe, and the pull that's being made on it.
import json { Json }
import storage
import extra/undo
import ../rules/bar { Bar }
import ../rules/bending { Grip }
import ../rules/geometry { Vector }
import ../rules/patterns { Pattern }
import ../rules/shoe { Flaw, Shoe }

data Saved { bar: Bar = Pattern.farrier.bar(), is_mirrored: Bool = true }
Saved is Json

// `offset` leads from the pointer to the grip, so that the bar doesn't jump when it's picked up.
pub data Pull { grip: Grip, pointer: Int, offset: Vector, draft: Bar }

var history = undo.History<Saved>.new()
live saved = storage.slot("shoe", Saved {}, on.outside_change: forget_edits())

pub var pull: Pull? = none

// Why the latest change was refused, if it was.
pub var refusal: Flaw? = none

// Storage can be edited by hand, so even a saved bar is inspected.
pub live shoe = Shoe.forge(@saved.value.bar) catch _ { Pattern.farrier.shoe() }
pub live is_mirrored = @saved.value.is_mirrored
pub live can_undo = @history.can_undo()
pub live can_redo = @history.can_redo()

pub fn start_pull(grip: Grip, pointer: Int, place: Vector) {
  if @pull is not none { return }
  @refusal = none
  @pull = Pull { grip, pointer, offset: grip.place_on(@shoe.bar) - place, draft: @shoe.bar }
}

// Each draft is bent afresh from the shoe, so going back to where the pull began undoes it.
pub fn move_pull(pointer: Int, place: Vector) {
  if @pull is some(pull) and pull.pointer == pointer {
    draft = bending.bend(@shoe.bar, pull.grip, place + pull.offset, @is_mirrored)
    @pull = Pull { ..pull, draft }
  }
}

pub fn finish_pull(pointer: Int) {
  if @pull is some(pull) and pull.pointer == pointer { reshape(pull.draft, @is_mirrored) }
}

pub fn cancel_pull() { @pull = none }

pub fn nudge(grip: Grip, by: Vector) {
  reshape(bending.bend(@shoe.bar, grip, grip.place_on(@shoe.bar) + by, @is_mirrored), @is_mirrored)
}

pub fn start_from(bar: Bar) { reshape(bar, bar.left == bar.right) }

pub fn set_mirrored(is_mirrored: Bool) { @saved.change(it => it.is_mirrored = is_mirrored) }

// Every new shape comes through here, and one with a flaw leaves the shoe as it was.
fn reshape(bar: Bar, is_mirrored: Bool) {
  // What's replaced may be another tab's shoe, and Undo has to bring that one back.
  @saved.read_again()
  @pull = none
  @refusal = shoe.flaw_of(bar)
  if @refusal is not none or bar == @shoe.bar { return }

  @history.record(@saved.value)
  @saved.set(Saved { bar, is_mirrored })
}

pub fn undo() {
  @saved.read_again()
  var version = copy @saved.value
  if @history.undo(edit version) { restore(version) }
}

pub fn redo() {
  @saved.read_again()
  var version = copy @saved.value
  if @history.redo(edit version) { restore(version) }
}

fn restore(version: Saved) {
  (@pull, @refusal) = (none, none)
  @saved.set(version)
}

fn forget_edits() {
  (@pull, @refusal) = (none, none)
  @history.clear()
}
