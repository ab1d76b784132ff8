// A choice between the anvil's shoe and those on the rack, and the list that offers it.
import ../forge/workshop
import ../parts/shield
import ../rules/bar { Bar }
import ../rules/shoe { Shoe }
import ../rules/stamp
import ./collection

// A hung shoe's bar, or none for whatever is on the anvil.
pub type Pick = Bar?

// The anvil takes the place of a shoe that's been removed.
pub fn still_hung(pick: Pick) -> Pick { collection.hanging.find(try pick)?.bar }

pub fn shoe_of(pick: Pick) -> Shoe {
  if pick is some(bar) and collection.hanging.find(bar) is some(hung) {
    hung.shoe()
  } else {
    workshop.shoe
  }
}

pub fn name_of(pick: Pick) -> Text {
  if pick is some(bar) and collection.hanging.find(bar) is some(hung) {
    hung.name
  } else {
    "The anvil's shoe"
  }
}

pub view ShoeSelect(pick: Pick, on.pick: Pick, ...select) {
  live choice: Text = pick.map(stamp.write) else "anvil"

  <shield.OpenList names={collection.hanging.shoes.map(hung => hung.name)}>
    <select value={@choice} on.change={on.pick(stamp.read(value))} ...>
      <option value="anvil">{name_of(none)}</option>
      for hung in collection.hanging.shoes key stamp.write(hung.bar) {
        <option value={stamp.write(hung.bar)}>{hung.name}</option>
      }
    </select>
  </shield.OpenList>
}
