// The shoes that the player has kept, each under a name and with aims of its own. A shoe is known
// by its bar, since no shape hangs twice.
import json { Json }
import unicode
import ./bar { Bar }
import ./pitch { Pitch }
import ./shoe { Shoe, flaw_of }
import ./throw { Aim }

pub const most_shoes = 12
pub const longest_name = 24

pub data Aims { by_pitch: Map<Pitch, Aim> = Map() }
pub Aims is Json

fn Aims.on(self, pitch: Pitch) -> Aim { @by_pitch.get(pitch) else Aim {} }

pub data Hung { name: Text, bar: Bar, aims: Aims = Aims {} }
pub Hung is Json { is_saved = true }

pub fn Hung.shoe(self) -> Shoe {
  Shoe.forge(@bar) catch _ { panic("every shoe on a rack passes inspection") }
}

// `already_hung` and `name_taken` hold the name of the shoe that's in the way.
pub type Refusal = already_hung(Text) | full | no_name | long_name | name_taken(Text) | gone

pub type Rack { pub readonly shoes: List<Hung> }
  claim is_rack(@shoes)

// There are twelve at most, each passes inspection, and no two have the same shape or name.
spec fn is_rack(shoes: [Hung]) -> Bool {
  shoes.size <= 12 and every later, hung in shoes {
    flaw_of(hung.bar) is none and is_name(hung.name) and every earlier in 0..later {
      shoes[earlier].bar != hung.bar
        and unicode.name_key(shoes[earlier].name) != unicode.name_key(hung.name)
    }
  }
}

spec fn is_name(name: Str) -> Bool { 1 <= unicode.grapheme_count(unicode.trim(name)) <= 24 }

// Storage can be edited by hand, so each saved shoe is inspected and hung again. One that's refused
// is left out.
pub fn Rack.of(saved: [Hung]) -> Rack {
  claim if is_rack(saved) { identical(result.shoes, saved) }

  var rack = Rack { shoes: [] }
  for hung in saved {
    if flaw_of(hung.bar) is none {
      rack.add(hung) catch _ { continue }
    }
  }

  rack
}

pub fn Rack.find(self, bar: Bar) -> read Hung? { @shoes.first_where(hung => hung.bar == bar) }

fn Rack.place_of(self, bar: Bar) -> Int? { @shoes.find_where(hung => hung.bar == bar) }

// Whether the shoe with this bar may have this name. It may keep its own, in another case.
spec fn may_call(shoes: [Hung], bar: Bar, name: Str) -> Bool {
  is_name(name) and every other in shoes {
    other.bar == bar or unicode.name_key(other.name) != unicode.name_key(name)
  }
}

spec fn may_hang(shoes: [Hung], bar: Bar, name: Str) -> Bool {
  shoes.size < 12 and may_call(shoes, bar, name) and every other in shoes { other.bar != bar }
}

fn Rack.check_name(self, bar: Bar, name: Str) fails Refusal {
  length = unicode.grapheme_count(unicode.trim(name))
  if length < 1 { fail Refusal.no_name }
  if length > longest_name { fail Refusal.long_name }

  key = unicode.name_key(name)
  for other in @shoes {
    if other.bar != bar and unicode.name_key(other.name) == key {
      fail Refusal.name_taken(other.name)
    }
  }
}

// Until it's hung, a shoe has the shared aims, so it starts from those.
pub fn Rack.hang(edit self, typed: Str, shoe: Shoe, shared: Aims) fails Refusal {
  spec trimmed = unicode.trim(typed)
  claim succeeds == may_hang(old @shoes, shoe.bar, trimmed)
  claim if fails {
    identical(self, old self)
  } else {
    identical(@shoes, old @shoes + [Hung { name: trimmed, bar: shoe.bar, aims: shared }])
  }

  @add(Hung { name: unicode.trim(typed), bar: shoe.bar, aims: shared })
}

fn Rack.add(edit self, hung: Hung) fails Refusal {
  proved require flaw_of(hung.bar) is none

  claim succeeds == may_hang(old @shoes, hung.bar, hung.name)
  claim identical(@shoes, if succeeds { old @shoes + [hung] } else { old @shoes })

  // The name comes last, since a better one wouldn't mend either of these.
  if @find(hung.bar) is some(twin) { fail Refusal.already_hung(twin.name) }
  if @shoes.size == most_shoes { fail Refusal.full }
  @check_name(hung.bar, hung.name)
  @shoes.push(hung)
}

pub fn Rack.rename(edit self, bar: Bar, typed: Str) fails Refusal {
  spec trimmed = unicode.trim(typed)
  claim succeeds == (old @shoes.any(hung => hung.bar == bar) and may_call(old @shoes, bar, trimmed))
  claim @shoes.size == old @shoes.size
  claim every i, was in old @shoes {
    identical(
      @shoes[i],
      if succeeds and was.bar == bar { Hung { ..was, name: trimmed } } else { was },
    )
  }

  at = @place_of(bar) else fail Refusal.gone
  name = unicode.trim(typed)
  @check_name(bar, name)
  @shoes[at].name = name
}

pub fn Rack.remove(edit self, bar: Bar) {
  claim identical(@shoes, old @shoes.filter(hung => hung.bar != bar))

  @shoes.retain(hung => hung.bar != bar)
}

pub fn Rack.aim_on(self, pitch: Pitch, bar: Bar, shared: Aims) -> Aim {
  // A hung shape has its own aim, and every other has the shared one.
  claim every hung in @shoes {
    if hung.bar == bar { result == (hung.aims.by_pitch.get(pitch) else Aim {}) }
  }

  claim if @shoes.all(hung => hung.bar != bar) {
    result == (shared.by_pitch.get(pitch) else Aim {})
  }

  if @find(bar) is some(hung) { hung.aims.on(pitch) } else { shared.on(pitch) }
}

pub fn Rack.set_aim(edit self, pitch: Pitch, bar: Bar, aim: Aim) fails Refusal {
  claim succeeds == old @shoes.any(hung => hung.bar == bar)

  // No other shoe changes at all, and this one only changes its aim on this pitch.
  claim @shoes.size == old @shoes.size
  claim every i, was in old @shoes {
    if was.bar != bar {
      identical(@shoes[i], was)
    } else {
      @shoes[i].name == was.name and @shoes[i].bar == bar and every other: Pitch {
        @shoes[i].aims.by_pitch.get(other)
          == if other == pitch { some(aim) } else { was.aims.by_pitch.get(other) }
      }
    }
  }

  at = @place_of(bar) else fail Refusal.gone
  @shoes[at].aims.by_pitch[pitch] = aim
}

// The figure to mark, among those of all the shoes. There's none until they're all known.
pub fn best_of(figures: [Int?]) -> Int? {
  claim (result is none) == (figures.is_empty() or figures.has(none))
  claim if result is some(best) {
    figures.has(some(best)) and every figure in figures { figure is some(known) and known <= best }
  }

  if figures.has(none) { none } else { figures.filter_map(figure => figure).max() }
}

// Each shoe is saved on a line of its own, so that no damage to one makes the others unreadable.
pub fn write(shoes: List<Hung>) -> Text { shoes.map(hung => json.encode(hung)).join("\n") }

pub fn read(text: Str) -> List<Hung>? {
  text.lines().filter_map(line => json.try_decode<Hung>(line))
}
