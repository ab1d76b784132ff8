import ./patterns { Pattern }
import ./shapes

fn rack_of(names: [Text]) -> Rack {
  var rack = Rack.of([])
  for i, name in names {
    rack.hang(name, shapes.any_shoe(i), Aims {}) catch _ { panic("{name} is refused") }
  }

  rack
}

fn names_on(rack: Rack) -> List<Text> { rack.shoes.map(hung => hung.name) }

fn opened(text: Str) -> Rack { Rack.of(read(text) else panic("any text can be read")) }

test "a name has 1 to 24 characters as a reader counts them, without the spaces at its ends" {
  letter = each("w", "é", "e\u{301}", "🐴", "🇮🇪")
  var rack = Rack.of([])
  expect rack.hang(
    each("", "   ", "\t\u{a0}\u{3000}"),
    Pattern.crab.shoe(),
    Aims {},
  ) fails Refusal.no_name
  expect rack.hang(letter.repeat(25), Pattern.crab.shoe(), Aims {}) fails Refusal.long_name
  rack.hang("  {letter.repeat(24)} ", Pattern.crab.shoe(), Aims {})
  rack.hang(letter, Pattern.lyre.shoe(), Aims {})
  expect names_on(rack) == [letter.repeat(24), letter]
}

test "no two names are alike, in any alphabet, though a shoe may change the case of its own" {
  (name, alike) =
    each(("Wide", " wIDE"), ("Émile", "éMILE"), ("Émile", "E\u{301}mile"), ("ΟΔΟΣ", "οδος"))
  var rack = rack_of([name, "Hook"])
  expect rack.hang(alike, Pattern.crab.shoe(), Aims {}) fails Refusal.name_taken(_)
  expect rack.rename(shapes.any_shoe(1).bar, alike) fails Refusal.name_taken(_)
  rack.rename(shapes.any_shoe(0).bar, alike)
  expect names_on(rack) == [alike.trim(), "Hook"]
}

const a_dozen = List<Text>.filled_by(12, i => "Shoe {i}")

test "a shape that's hung is refused by its name, even when the rack is full" {
  var rack = rack_of(a_dozen)
  expect rack.hang("", shapes.any_shoe(4), Aims {}) fails Refusal.already_hung("Shoe 4")
  expect rack.hang("Crab", Pattern.crab.shoe(), Aims {}) fails Refusal.full

  rack.remove(shapes.any_shoe(4).bar)
  expect rack.rename(shapes.any_shoe(4).bar, "Back") fails Refusal.gone
  rack.hang("Crab", Pattern.crab.shoe(), Aims {})
  expect names_on(rack) == a_dozen[..4] + a_dozen[5..] + ["Crab"]
}

type Move = hang(Pattern, Text) | rename(Pattern, Text) | remove(Pattern) | aim(Pattern, Pitch, Aim)

test "a rack reads back as it was written, whatever its names and aims" (moves: List<Move>) {
  var rack = rack_of(["a\nb\r\u{2028}\"c\\"])
  for move in moves {
    match move {
      :hang(pattern, name) => rack.hang(name, pattern.shoe(), Aims {}) catch _ { continue }
      :rename(pattern, name) => rack.rename(pattern.bar(), name) catch _ { continue }
      :remove(pattern) => rack.remove(pattern.bar())
      :aim(pattern, pitch, aim) => rack.set_aim(pitch, pattern.bar(), aim) catch _ { continue }
    }
  }

  expect opened(write(rack.shoes)) == rack
}

test "a saved shoe that's damaged, or that couldn't have been hung, is left out by itself" {
  rack = rack_of(["First", "Second", "Third"])
  (first, second) = (rack.shoes[0], rack.shoes[1])
  line = json.encode(second)
  damaged = each(
    "",
    "null",
    line.first_bytes(30),
    line.replace("[", "[99,"),
    line.replace(`"by_pitch":[]`, `"by_pitch":[["clay",{"distance":9}]]`),
    json.encode(Hung { ..second, bar: Bar.symmetric(List.filled(15, 30)) }),
    json.encode(Hung { ..second, bar: first.bar }),
    json.encode(Hung { ..second, name: "FIRST" }),
    json.encode(Hung { ..second, name: " " }),
  )

  expect names_on(opened(write(rack.shoes).replace(line, damaged))) == ["First", "Third"]
}

test "a thirteenth saved shoe is left out" {
  extra = json.encode(Hung { name: "Crab", bar: Pattern.crab.bar() })
  expect names_on(opened("{write(rack_of(a_dozen).shoes)}\n{extra}")) == a_dozen
}

test best_of {
  []           => none
  [0]          => some(0)
  [64, 74, 61] => some(74)
  [64, none]   => none
}
