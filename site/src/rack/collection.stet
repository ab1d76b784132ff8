// The player's rack, as it's saved and shared by every tab.
import storage
import ../rules/bar { Bar }
import ../rules/rack { Hung, Rack }
import ../rules/shoe { Shoe }

live saved = storage.slot<List<Hung>>("rack", [], from_text: rack.read, to_text: rack.write)

pub live hanging = Rack.of(@saved.value)

// Every save comes through here. It changes the newest rack, which this tab may not have heard of.
fn change<R: Owned, E>(make_change: pure fn(edit Rack) -> R fails E) -> R fails E {
  @saved.change(it => {
    var newest = Rack.of(it)
    answer = make_change(edit newest)
    it = newest.shoes
    answer
  })
}

pub fn hang(name: Str, shoe: Shoe) { change(it => it.hang(name, shoe)) }

pub fn rename(bar: Bar, name: Str) { change(it => it.rename(bar, name)) }

// Returns false, and removes nothing, if another tab has since given that shape another name.
pub fn remove(shown: Hung) -> Bool {
  change(it => {
    if it.find(shown.bar) is some(hung) and hung.name != shown.name { return false }
    it.remove(shown.bar)
    true
  })
}
