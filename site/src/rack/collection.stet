// The player's rack, as it's saved and shared by every tab.
import storage
import ../rules/bar { Bar }
import ../rules/pitch { Pitch }
import ../rules/rack { Aims, Hung, Rack }
import ../rules/shoe { Shoe }
import ../rules/throw { Aim }

live saved = storage.slot<List<Hung>>("rack", [], from_text: rack.read, to_text: rack.write)

pub live hanging = Rack.of(@saved.value)

pub fn read_again() { @saved.read_again() }

// Every save comes through here. It changes the newest rack, which this tab may not have heard of.
fn change<R: Owned, E>(make_change: pure fn(edit Rack) -> R fails E) -> R fails E {
  @saved.change(it => {
    var newest = Rack.of(it)
    answer = make_change(edit newest)
    it = newest.shoes
    answer
  })
}

pub fn hang(name: Str, shoe: Shoe, shared: Aims) { change(it => it.hang(name, shoe, shared)) }

pub fn rename(bar: Bar, name: Str) { change(it => it.rename(bar, name)) }

// Returns false, and removes nothing, if another tab has since given that shape another name.
pub fn remove(shown: Hung) -> Bool {
  change(it => {
    if it.find(shown.bar) is some(hung) and hung.name != shown.name { return false }
    it.remove(shown.bar)
    true
  })
}

// Returns false if another tab has removed that shoe.
pub fn set_aims(bar: Bar, aims: [(Pitch, Aim)]) -> Bool {
  change(it => {
    for (pitch, aim) in aims { it.set_aim(pitch, bar, aim) }
  }) catch _ {
    return false
  }

  true
}
