// A choice between the anvil's shoe and those on the rack, and the list that offers it. The pick
// (pit/picked.stet) is one such choice, and a showdown's contenders (bout.stet) are two more.
import ../forge/workshop
import ../parts/shield
import ../rules/bar { Bar }
import ../rules/shoe { Shoe }
import ../rules/stamp
import ./collection

// A hung shoe's bar, or none for whatever is on the anvil.
pub type ShoeChoice = Bar?

// The anvil takes the place of a shoe that's been removed.
pub fn still_hung(choice: ShoeChoice) -> ShoeChoice { collection.hanging.find(try choice)?.bar }

pub fn shoe_of(choice: ShoeChoice) -> Shoe {
  if choice is some(bar) and collection.hanging.find(bar) is some(hung) {
    hung.shoe()
  } else {
    workshop.shoe
  }
}

pub fn name_of(choice: ShoeChoice) -> Text {
  if choice is some(bar) and collection.hanging.find(bar) is some(hung) {
    hung.name
  } else {
    "The anvil's shoe"
  }
}

pub view ShoeSelect(choice: ShoeChoice, on.choose: ShoeChoice, ...select) {
  live option: Text = choice.map(stamp.write) else "anvil"

  <shield.OpenList names={collection.hanging.shoes.map(hung => hung.name)}>
    <select value={@option} on.change={on.choose(stamp.read(value))} ...>
      <option value="anvil">{name_of(none)}</option>
      for hung in collection.hanging.shoes key stamp.write(hung.bar) {
        <option value={stamp.write(hung.bar)}>{hung.name}</option>
      }
    </select>
  </shield.OpenList>
}
