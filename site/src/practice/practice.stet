// The yard where the shoe can be thrown at any pitch, with nothing at stake.
import ../parts/iron
import ../pit/aims { aim_on }
import ../pit/controls { AimSliders, Report }
import ../pit/picked { PickField, aim_unless_replaced }
import ../pit/pit { Pit }
import ../pit/shoes { Thrown }
import ../pit/scenery { Sign }
import ../rack/collection
import ../rules/coach
import ../rules/pitch { Pitch }
import ../rules/shoe { Shoe }
import ../rules/throw { Throw, usual_shake }
import ../rules/verdict
import ./volley { Scatter, Summary, Volley }

var pitch = Pitch.backyard

pub view Practice() {
  <div class="stage">
    // The list is outside the session, so that it keeps the focus after a pick.
    <PickField/>
    // The count of ringers starts over for another pitch or another shoe.
    <Session
      key="{@pitch.name} {iron.center_line(picked.shoe.joints)}"
      pitch={@pitch}
      shoe={picked.shoe}
    />
  </div>
}

view Session(pitch: Pitch, shoe: Shoe) {
  var flying: Thrown? = none
  var latest: Thrown? = none
  var throws = 0
  var ringers = 0
  var last_volley: Volley? = none

  live aim = aim_on(pitch, shoe.bar)

  // A volley only says something about the aim that it was thrown with.
  live shown_volley = if @last_volley?.aim == some(@aim) { @last_volley } else { none }

  fn throw_one() {
    settle()
    @last_volley = none
    release = Throw { aim: @aim, luck: Random.below(throw.kinds_of_luck) }.release(usual_shake)
    @flying = Thrown {
      number: @throws,
      shoe,
      finish: :steel,
      shot: verdict.pitch_shoe(shoe, pitch, release),
    }
  }

  fn throw_volley() {
    settle()
    @latest = none
    @last_volley = Volley(shoe, pitch, @aim, Random.below(throw.kinds_of_luck))
  }

  fn settle() {
    thrown = @flying.take() else return
    @throws += 1
    if thrown.shot.lie == :ringer { @ringers += 1 }
    @latest = thrown
  }

  <div class="room has-footer">
    <section class="stage" aria-label="The pit">
      <Pit
        pitch={pitch}
        aimed={if @flying is none { some(copy shoe) } else { none }}
        resting={if @latest is some(thrown) and @flying is none { [thrown] } else { [] }}
        flying={@flying}
        on.rest={settle()}
      >
        if @shown_volley is some(shown) { <Scatter volley={shown} shoe={shoe}/> }
      </Pit>
    </section>
    <div class="side">
      <section class="panel">
        <h2>"{pitch.title}"</h2>
        <p class="hint">{pitch.note}</p>
        <AimSliders pitch={pitch} bar={shoe.bar}/>
        if collection.hanging.find(shoe.bar) is some(hung) {
          <p class="hint whose">"This aim is just for “{hung.name}”."</p>
        } else if not collection.hanging.shoes.is_empty() {
          <p class="hint whose">"This aim is for every shape that isn't on the rack."</p>
        }
        <button class="primary big" on.click={throw_one()}>"Throw"</button>
        <div class="pair">
          <button on.click={throw_volley()}>"Throw {volley.size}"</button>
          <button on.click={aim_unless_replaced(pitch, shoe.bar, coach.best_aim(shoe, pitch))}>
            "Ask the coach"
          </button>
        </div>
      </section>
      <section class="panel" role="status">
        if @shown_volley is some(shown) {
          <Summary volley={shown}/>
        } else if @latest is some(thrown) {
          <Report thrown={thrown} pitch={pitch}/>
          <p class="hint count">
            "{@ringers.with_noun("ringer", "ringers")} from {@throws.with_noun("throw", "throws")}"
          </p>
        } else {
          <p class="hint">
            "Drag the chalk outline to where the shoe should land, and its knob to turn it. It keeps turning as it skids, and your hand is never quite steady."
          </p>
        }
      </section>
    </div>
    <Pitches/>
  </div>
}

view Pitches() {
  <div class="pitches" role="group" aria-label="Pitch">
    for choice in Pitch.all {
      <button
        class="tile"
        id="pitch-{choice.name}"
        aria-pressed={choice == @pitch}
        on.click={choose(choice)}
      >
        <Sign pitch={choice}/>
        {choice.title}
      </button>
    }
  </div>
}

pub fn choose(pitch: Pitch) {
  @pitch = pitch
  Window.focus("pitch-{pitch.name}")
}
