// Writes a bar as text that fits in a link.
import codec
import ./bar { Bar, Bend, link_count, links_per_arm, sharpest_bend }
import ./shoe { Shoe }

pub fn write(bar: Bar) -> Text {
  codec.hex((bar.left + bar.right).map(bend => u8(bend + sharpest_bend)))
}

// The bar that comes back still has to be inspected, like any other.
pub fn read(stamp: Str) -> Bar? {
  bytes = try codec.from_hex(stamp)
  bends = bytes.filter_map(byte => Bend.of(Int(byte) - sharpest_bend))
  if bytes.size != link_count or bends.size != link_count { return none }
  Bar { left: bends[..links_per_arm], right: bends[links_per_arm..] }
}

pub fn read_shoe(stamp: Str) -> Shoe? {
  Shoe.forge(try read(stamp)) catch _ { return none }
}
