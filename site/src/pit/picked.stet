// The shoe that the player takes to the pitch. The pick belongs to this tab, and isn't saved.
import ../rack/collection
import ../rack/picks { Pick, ShoeSelect, shoe_of, still_hung }

var chosen: Pick = none

live current = still_hung(@chosen)
pub live shoe = shoe_of(@current)

fn choose(pick: Pick) {
  // Picking saves nothing, so it can't change a shape, an aim, Mirror or a step of Undo.
  claim never uses Storage

  @chosen = pick
}

pub fn back_to_anvil() { choose(none) }

// Otherwise a removed shoe would be picked again if it were hung again.
task forget_removed {
  run while @chosen != @current

  back_to_anvil()
}

pub view ShoeList() {
  if not collection.hanging.shoes.is_empty() {
    <label class="shoe-list">"Shoe" <ShoeSelect pick={@current} on.pick={choose(value)}/></label>
  }
}
