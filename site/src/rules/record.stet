// A match as it's saved. That's just its throws, and everything else is worked out by playing those
// again.
import json { Json }
import ./bar { Bar }
import ./contest { Contest, Entry }
import ./rival { Rival }
import ./shoe { Shoe, flaw_of }
import ./throw { Throw }

// A throw is saved with the rival's reply before either is shown, so a reload can't take it back.
pub data Exchange { own: Throw, reply: Throw }
pub data Record { bar: Bar, rival: Rival, rival_bar: Bar, exchanges: List<Exchange> = [] }
pub Exchange is Json
pub Record is Json

pub data Game { rival: Rival, contest: Contest }

pub fn Record.replay(self) -> Game? {
  // A record is set aside exactly when one of its bars fails inspection.
  claim (result is none) == (flaw_of(@bar) is not none or flaw_of(@rival_bar) is not none)

  // Each side has the shoe that it entered, and the rival has that rival's own hand.
  claim if result is some(game) {
    game.rival == @rival
      and game.contest.entry.shoe.bar == @bar
      and game.contest.entry.rival_shoe.bar == @rival_bar
      and identical(game.contest.entry.rival_shake, @rival.shake)
  }

  // The throws are played in order, and none is left out unless the match is over.
  claim if result is some(game) { has_played(game.contest, @exchanges) }

  shoe = Shoe.forge(@bar) catch _ { return none }
  rival_shoe = Shoe.forge(@rival_bar) catch _ { return none }
  var contest = Contest(Entry { shoe, rival_shoe, rival_shake: @rival.shake })
  for exchange in @exchanges {
    contest.pitch(exchange.own)
    contest.pitch(exchange.reply)
  }

  Game { rival: @rival, contest }
}

spec fn has_played(contest: Contest, exchanges: [Exchange]) -> Bool {
  contest.throws.size <= 2 * exchanges.size
    and (contest.throws.size == 2 * exchanges.size or contest.is_over())
    and every number, throw in contest.throws {
      throw == if number % 2 == 0 { exchanges[number / 2].own } else { exchanges[number / 2].reply }
    }
}
