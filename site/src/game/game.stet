// A match against a rival.
import widgets/dialog
import widgets/toasts
import ../forge/sharing
import ../parts/iron { Thumbnail }
import ../parts/shield { is_first_click }
import ../pit/controls { AimSliders, Report }
import ../pit/picked
import ../pit/pit { Pit }
import ../rack/collection
import ../rules/card { Side, side_of, usual_innings }
import ../rules/record { Game }
import ./lobby { Lobby }
import ./scorecard { Scorecard }
import ./season

pub view Match() {
  if season.game is some(game) { <Court game={game}/> } else { <Lobby/> }
}

fn name_of(side: Side, game: Game) -> Text {
  if side == :player { "You" } else { game.rival.title }
}

view Court(game: Game) {
  // The page may have been scrolled a long way down to reach a rival.
  task show_pit_and_button {
    Window.scroll_into_view("next-move")
    Window.scroll_into_view("match-pit")
  }

  <div class="room has-footer">
    <section id="match-pit" class="stage" aria-label="The pit">
      <Pit
        key={season.inning}
        pitch={season.pitch}
        aimed={if season.may_throw { some(copy game.contest.entry.shoe) } else { none }}
        resting={season.resting}
        flying={season.flying}
        on.rest={season.see_shoe_rest()}
      ></Pit>
      if season.card.winner() is some(winner) { <Banner winner={winner} game={game}/> }
    </section>
    <div class="side">
      if sharing.friends_shoe is some(sent) and sent.bar != game.contest.entry.rival_shoe.bar {
        <p class="alert link-waits">
          "The shoe in your link isn't in this match. Finish or concede this one to play against it."
        </p>
      }
      <Scoreboard game={game}/>
      <Turn game={game}/>
      <div class="panel reports" class.idle={season.resting.is_empty()} role="status">
        for thrown in season.latest_exchange {
          <Report thrown={thrown} pitch={season.pitch} who={name_of(side_of(thrown.number), game)}/>
        }
      </div>
      if season.card.winner() is none {
        <button class="ghost" on.click={await concede()}>"Concede the match"</button>
      }
    </div>
    <section class="panel">
      <Scorecard card={season.card} inning={season.inning} rival_name={game.rival.title}/>
    </section>
  </div>
}

fn concede() {
  detail = "The score will be lost, and you'll be free to enter another shoe."
  asked_about = copy season.saved_match
  is_sure = await dialog.confirm(
    "Concede this match?",
    detail: detail,
    accept: "Concede",
    is_destructive: true,
  )

  if is_sure and not season.leave(asked_about) {
    toasts.show("The match changed in another tab, so nothing was conceded.")
  }
}

view Scoreboard(game: Game) {
  <section class="panel scoreboard" aria-label="The score">
    for side in Side.all {
      <div class="pitcher {side.name}">
        <Thumbnail
          joints={game.contest.entry.shoe_of(side).joints}
          finish={if side == :player { :steel } else { :red }}
        />
        <span>{name_of(side, game)}</span>
        <b>{season.card.total(side)}</b>
      </div>
    }
  </section>
}

view Turn(game: Game) {
  <section class="panel">
    <h2>
      {season.pitch.title} " "
      <small>
        if season.inning < usual_innings {
          "Inning {season.inning + 1} of {usual_innings}"
        } else {
          "Extra inning"
        }
      </small>
    </h2>
    <div class="turn">
      if season.is_reviewing {
        <p class="call" role="status">
          {scorecard.call(season.card.innings()[season.inning], game.rival.title)}
        </p>
      } else {
        <p class="hint">{season.pitch.note}</p>
        <AimSliders pitch={season.pitch} bar={game.contest.entry.shoe.bar}/>
      }
    </div>
    <NextMove game={game}/>
    if picked.shoe.bar != game.contest.entry.shoe.bar {
      <p class="hint kept">
        "This match keeps the shoe that it began with."
        if not collection.hanging.shoes.is_empty() { " You can pick another for the next." }
      </p>
    }
  </section>
}

// One button does whatever comes next, so it keeps the focus for the whole match. The second
// half of a double click is ignored, or walking on to a pitch would throw there too.
view NextMove(game: Game) {
  live label = if season.flying is some(thrown) {
    if side_of(thrown.number) == :player { "In the air…" } else { "{game.rival.title} throws…" }
  } else if season.card.winner() is not none {
    "Shake hands"
  } else if season.is_reviewing {
    "On to {card.pitch_of(season.inning + 1).title}"
  } else if season.resting.is_empty() {
    "Throw your first shoe"
  } else {
    "Throw your second shoe"
  }

  <button
    id="next-move"
    class="primary big"
    aria-disabled={season.flying is not none}
    on.click={if is_first_click(event) { move_on() }}
  >
    {@label}
  </button>
}

fn move_on() {
  if season.card.winner() is not none {
    _ = season.leave(copy season.saved_match)
  } else if season.is_reviewing {
    season.walk_on()
  } else {
    season.throw_shoe()
  }
}

view Banner(winner: Side, game: Game) {
  live totals = Side.all.map(side => season.card.total(side)).sorted()

  <div class="banner" class.won={winner == :player} role="alert">
    <h2>
      if winner == :player { "You win" } else { "{game.rival.title} wins" }
      ", {@totals[1]} to {@totals[0]}"
    </h2>
    <p>
      if winner == :player { "That settles the argument, for now." } else { "Back to the forge?" }
    </p>
  </div>
}
