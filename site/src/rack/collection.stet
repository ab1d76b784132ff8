// The player's rack, as it's saved and shared by every tab.
import storage
import ../rules/rack { Hung, Rack }
import ../rules/shoe { Shoe }

live saved = storage.slot<List<Hung>>("rack", [], from_text: rack.read, to_text: rack.write)

pub live hanging = Rack.of(@saved.value)

// Every save comes through here. It changes the newest rack, which this tab may not have heard of.
fn change<E>(make_change: pure fn(edit Rack) fails E) fails E {
  @saved.change(it => {
    var newest = Rack.of(it)
    make_change(edit newest)
    it = newest.shoes
  })
}

pub fn hang(name: Str, shoe: Shoe) { change(it => it.hang(name, shoe)) }
