import extra/undo
import ./patterns { Pattern }

type Move = choose(Pattern) | mirror | undo | redo

test "steps are made, undone and redone as Stet's own history does it" (moves: List<Move>) {
  var anvil = Step(Pattern.farrier.bar(), true), model = undo.History<Step>.new()
  var history = History { present: anvil }
  for move in moves {
    match move {
      :choose(pattern) => {
        chosen = Step(pattern.bar(), pattern != :crook)
        if chosen.stamp != anvil.stamp { model.record(anvil) }
        anvil = chosen
        history.record(anvil)
      }
      :mirror => {
        anvil.is_mirrored = not anvil.is_mirrored
        history.record(anvil)
      }
      :undo => expect (history.undo() is not none) == model.undo(edit anvil)
      :redo => expect (history.redo() is not none) == model.redo(edit anvil)
    }

    expect history.present == anvil
    expect history.can_undo() == model.can_undo() and history.can_redo() == model.can_redo()
    expect json.try_decode<History>(json.encode(history)) == history
  }
}

const straight = Step { stamp: "28".repeat(30), is_mirrored: true }

test "there's nothing to undo or redo if every step fails inspection" {
  var history = History {
    earlier: [straight],
    present: Step(Pattern.crab.bar(), true),
    later: [straight],
  }

  expect not history.can_undo() and not history.can_redo()
  expect history.undo() is none and history.redo() is none
}

test "a present step that fails inspection is passed over, and takes no others with it" {
  var history = History { present: straight, later: [Step(Pattern.lyre.bar(), true)] }
  history.record(Step(Pattern.crab.bar(), true))
  expect history.earlier.is_empty() and history.redo()?.bar == some(Pattern.lyre.bar())
}
