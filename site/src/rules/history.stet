// The run of steps that Undo and Redo move along, as it's saved.
import json { Json }
import ./bar { Bar }
import ./shoe { Shoe }
import ./stamp

const most_steps = 1000

// The bar is kept as its stamp, so that one damaged shape doesn't make the others unreadable.
pub data Step { stamp: Text, is_mirrored: Bool }
pub Step is Json

pub fn Step.new(bar: Bar, is_mirrored: Bool) -> Step {
  Step { stamp: stamp.write(bar), is_mirrored }
}

// Storage can be edited by hand, so a step is inspected whenever it's used.
fn Step.shoe(self) -> Shoe? { stamp.read_shoe(@stamp) }

fn is_sound(step: Step) -> Bool { step.shoe() is not none }

// Both lists end with the step that's nearest to the present one.
pub data History { earlier: List<Step> = [], present: Step, later: List<Step> = [] }
pub History is Json

// Takes in what's now on the anvil. Only a new shape makes a step, and Mirror alone doesn't.
pub fn History.record(edit self, step: Step) {
  if step.stamp != @present.stamp and is_sound(@present) {
    @earlier.push(@present)
    @earlier.remove_range(0, max(0, @earlier.size - most_steps))
    @later.clear()
  }

  @present = step
}

pub fn History.can_undo(self) -> Bool { nearest_sound(@earlier) is not none }
pub fn History.can_redo(self) -> Bool { nearest_sound(@later) is not none }

// These return the shoe that's brought back. If there's none, they change nothing.
pub fn History.undo(edit self) -> Shoe? { walk(edit @present, edit @earlier, edit @later) }
pub fn History.redo(edit self) -> Shoe? { walk(edit @present, edit @later, edit @earlier) }

fn walk(edit present: Step, edit ahead: List<Step>, edit behind: List<Step>) -> Shoe? {
  at = try nearest_sound(ahead)
  behind.push(present)
  present = copy ahead[at]
  ahead.truncate(at)
  present.shoe()
}

fn nearest_sound(steps: [Step]) -> Int? { steps.find_last_where(is_sound) }
