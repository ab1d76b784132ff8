// Plays a showdown to its end at once, for the tests of both its rules and its panel.
import ./shoe { Shoe }
import ./showdown { Showdown }

pub fn settled(first: Shoe, second: Shoe) -> Showdown {
  var showdown = Showdown(first, second)
  while not showdown.is_over() { showdown = showdown.next() }
  showdown
}
