// The pick is the shoe that the player takes to the pitch. It belongs to this tab, and isn't saved.
import ../rack/collection
import ../rack/shoe_choice { ShoeChoice, ShoeSelect, shoe_of, still_hung }
import ../rules/bar { Bar }
import ../rules/pitch { Pitch }
import ../rules/throw { Aim }
import ./aims

var chosen: ShoeChoice = none

live current = still_hung(@chosen)
pub live shoe = shoe_of(@current)

fn choose(choice: ShoeChoice) {
  // Picking saves nothing, so it can't change a shape, an aim, Mirror or a step of Undo.
  claim never uses Storage

  @chosen = choice
}

pub fn back_to_anvil() { choose(none) }

// Otherwise a removed shoe would be picked again if it were hung again.
task forget_removed {
  run while @chosen != @current

  back_to_anvil()
}

// The controls at the pitch aim by this. If another tab has just removed the picked shoe, the
// anvil's takes its place, and mustn't get an aim that was meant for the other.
pub fn aim_unless_replaced(pitch: Pitch, bar: Bar, aim: Aim) {
  was_picked = @shoe.bar == bar
  collection.read_again()
  if was_picked and @shoe.bar != bar { return }
  aims.set_aim(pitch, bar, aim)
}

pub view PickField() {
  if not collection.hanging.shoes.is_empty() {
    <label class="pick-field">
      "Shoe" <ShoeSelect choice={@current} on.choose={choose(value)}/>
    </label>
  }
}
