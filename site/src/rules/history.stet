// The run of steps that Undo and Redo move along, as it's saved.
import json { Json }
import ./bar { Bar }
import ./shoe { Shoe, flaw_of }
import ./stamp

const most_steps = 1000

// The bar is kept as its stamp, so that one damaged shape doesn't make the others unreadable.
pub data Step { stamp: Text, is_mirrored: Bool }
pub Step is Json

pub fn Step.new(bar: Bar, is_mirrored: Bool) -> Step {
  Step { stamp: stamp.write(bar), is_mirrored }
}

// Storage can be edited by hand, so a step is inspected whenever it's used.
fn Step.shoe(self) -> Shoe? { stamp.read_shoe(@stamp) }

fn is_sound(step: Step) -> Bool { step.shoe() is not none }

// Both lists end with the step that's nearest to the present one.
pub data History { earlier: List<Step> = [], present: Step, later: List<Step> = [] }
pub History is Json

// Takes in what's now on the anvil. Only a new shape makes a step, and Mirror alone doesn't.
pub fn History.record(edit self, step: Step) {
  spec is_new_shape = step.stamp != old @present.stamp and is_sound(old @present)
  spec replaced = old @earlier + [old @present]
  claim @present == step
  claim if is_new_shape {
    @earlier == replaced[max(0, replaced.size - 1000)..] and @later.is_empty()
  } else {
    @earlier == old @earlier and @later == old @later
  }

  if step.stamp != @present.stamp and is_sound(@present) {
    @earlier.push(@present)
    @earlier.remove_range(0, max(0, @earlier.size - most_steps))
    @later.clear()
  }

  @present = step
}

pub fn History.can_undo(self) -> Bool { nearest_sound(@earlier) is not none }
pub fn History.can_redo(self) -> Bool { nearest_sound(@later) is not none }

// These return the shoe that's brought back. If there's none, they change nothing.
pub fn History.undo(edit self) -> Shoe? {
  claim (result is not none) == old @can_undo() and old @can_undo() == old @earlier.any(is_sound)
  claim if result is some(shoe) {
    is_nearest_sound(@present, old @earlier, @earlier)
      and @later == old @later + [old @present]
      and stamp.read(@present.stamp) == some(shoe.bar)
  } else {
    identical(self, old self)
  }

  // Whatever storage holds, a shape that inspection would refuse never comes back.
  claim if result is some(shoe) { flaw_of(shoe.bar) is none }

  walk(edit @present, edit @earlier, edit @later)
}

pub fn History.redo(edit self) -> Shoe? {
  claim (result is not none) == old @can_redo() and old @can_redo() == old @later.any(is_sound)
  claim if result is some(shoe) {
    is_nearest_sound(@present, old @later, @later)
      and @earlier == old @earlier + [old @present]
      and stamp.read(@present.stamp) == some(shoe.bar)
  } else {
    identical(self, old self)
  }

  claim if result is some(shoe) { flaw_of(shoe.bar) is none }

  walk(edit @present, edit @later, edit @earlier)
}

// Whether `step` is the last of `steps` that passes inspection, and `rest` is all that's before it.
spec fn is_nearest_sound(step: Step, steps: [Step], rest: [Step]) -> Bool {
  rest.size < steps.size
    and rest == steps[..rest.size]
    and step == steps[rest.size]
    and is_sound(step)
    and every i in rest.size + 1..steps.size { not is_sound(steps[i]) }
}

fn walk(edit present: Step, edit ahead: List<Step>, edit behind: List<Step>) -> Shoe? {
  at = try nearest_sound(ahead)
  behind.push(present)
  present = copy ahead[at]
  ahead.truncate(at)
  present.shoe()
}

fn nearest_sound(steps: [Step]) -> Int? { steps.find_last_where(is_sound) }

// A step is passed over only if its bar fails inspection, and otherwise gives back that very bar.
pub proof fn keeps_its_bar(bar: Bar, is_mirrored: Bool) {
  spec step = Step(bar, is_mirrored)
  claim is_sound(step) == (flaw_of(bar) is none)
  claim stamp.read(step.stamp) == some(bar) and step.is_mirrored == is_mirrored
}
