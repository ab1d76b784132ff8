// The match that's being played, and the rivals who have been beaten.
import json { Json }
import storage
import ../parts/iron { Finish }
import ../pit/aims { aim_on }
import ../pit/shoes { Thrown }
import ../rules/bar { Bar }
import ../rules/card { Card, pitch_of, shoes_per_inning, side_of }
import ../rules/record { Exchange, Game, Record }
import ../rules/rival { Rival }
import ../rules/shoe { Shoe }
import ../rules/throw { Aim, Throw }

data Saved { record: Record? = none, beaten: List<Rival> = [] }
Saved is Json

live saved = storage.slot("season", Saved {}, on.outside_change: catch_up())

// How many of the latest throws have yet to be seen coming to rest.
var unseen = 0

// The last inning that the player chose to walk on to.
var reached_inning = 0

pub live saved_match = @saved.value.record
pub live game: Game? = if @saved_match is some(record) { record.replay() } else { none }
pub live beaten = @saved.value.beaten

live seen = max(0, (@game?.contest.shots.size else 0) - @unseen)

// The card never gives away a shoe that's still in the air.
pub live card = @game?.contest.card_after(@seen) else Card { lies: [] }

// A finished inning stays on show until the player walks on.
pub live is_reviewing = @card.is_between_innings() and @card.innings().size > @reached_inning
pub live inning = @card.innings().size - (if @is_reviewing { 1 } else { 0 })
pub live pitch = pitch_of(@inning)
pub live may_throw = @game is not none and @unseen == 0 and not @is_reviewing

pub live resting: List<Thrown> = shoes_between(@inning * shoes_per_inning, @seen)
pub live latest_exchange: List<Thrown> = @resting[if @resting.size > 2 { 2 } else { 0 }..]
pub live flying: Thrown? = if @unseen > 0 { shoes_between(@seen, @seen + 1).first() } else { none }

fn shoes_between(first: Int, end: Int) -> List<Thrown> {
  contest = @game?.contest else return []
  List.filled_by(end - first, i => {
    (side, shot) = (side_of(first + i), contest.shots[first + i])
    finish: Finish = if side == :player { :steel } else { :red }
    Thrown { number: first + i, shoe: contest.entry.shoe_of(side), finish, shot }
  })
}

// Every save comes through here. The player chose it with `shown` on the screen, so if another tab
// has changed the match since, nothing is saved and this returns false.
fn replace_match(shown: Record?, record: Record?, trophy: Rival? = none) -> Bool {
  @saved.change(it => {
    if it.record != shown { return false }
    it.record = record
    if trophy is some(rival) and not it.beaten.has(rival) { it.beaten.push(rival) }
    true
  })
}

// This also replaces a record that can't be played.
pub fn start(shoe: Shoe, rival: Rival, rival_bar: Bar) {
  if @game is not none { return }
  if replace_match(copy @saved_match, Record { bar: shoe.bar, rival, rival_bar }) { catch_up() }
}

fn with_luck(aim: Aim) -> Throw { Throw { aim, luck: Random.below(throw.kinds_of_luck) } }

pub fn throw_shoe() {
  if not @may_throw { return }
  contest = @game?.contest else return
  aim = aim_on(@pitch, contest.entry.shoe.bar)
  exchange = Exchange { own: with_luck(aim), reply: with_luck(contest.rival_aim()) }
  shown = copy @saved_match else return
  if replace_match(shown, Record { ..shown, exchanges: shown.exchanges + [exchange] }) {
    @unseen = 2
  }
}

pub fn see_shoe_rest() { @unseen = max(0, @unseen - 1) }

pub fn walk_on() {
  if @is_reviewing and @card.winner() is none { @reached_inning = @card.innings().size }
}

// Ends the match that was shown, whether it's finished or given up. Returns false, and ends
// nothing, if another tab has changed it since.
pub fn leave(shown: Record?) -> Bool {
  // There's no trophy for a friend, since each link may hold a different shoe.
  earns_trophy = @card.winner() == some(:player) and shown?.rival != some(:friend)
  has_left = replace_match(shown, none, trophy: if earns_trophy { shown?.rival } else { none })
  if has_left { catch_up() }
  has_left
}

fn catch_up() { (@unseen, @reached_inning) = (0, 0) }
