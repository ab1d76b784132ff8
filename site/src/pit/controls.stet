// The sliders that set a throw, and the judge's report on one.
import ../rules/bar { Bar }
import ../rules/pitch { Pitch }
import ../rules/scoring { Lie }
import ../rules/throw { Aim, longest, most_turn, shortest, turn_step, widest_line }
import ../rules/verdict { Fate }
import ./aims { aim_on }
import ./picked { aim_unless_replaced }
import ./scenery { Ground, StakeTop }
import ./shoes { Resting, Thrown, TipLine }

fn distance_text(aim: Aim) -> Text { "{aim.distance / 12} ft {aim.distance % 12} in" }

fn turn_text(aim: Aim) -> Text { "{(F64(aim.turn) / 360.0).to_fixed(2)} turns" }

fn line_text(aim: Aim) -> Text {
  if aim.line == 0 { return "Straight" }
  "{(F64(aim.line.abs()) / 2.0).to_fixed(1)} in {if aim.line < 0 { "left" } else { "right" }}"
}

pub fn lie_text(lie: Lie) -> Text {
  match lie {
    :ringer => "Ringer"
    :away(0) => "Touching"
    :away(tenths) => "{tenths / 10}.{tenths % 10} in"
  }
}

table story_of(fate: Fate) -> Str {
  :clean       => "It went on, and it stayed on."
  :hooked      => "It tried to leave, and a hook caught the stake."
  :spun        => "It swung round the stake, and held on."
  :on_the_line => "It's round the stake, but the line between its tips doesn't clear."
  :flew_free   => "It had the stake, and then let it go."
  :glanced     => "It struck a stake, but didn't get round one that counts."
  :missed      => "It never struck a stake."
}

pub view AimSliders(pitch: Pitch, bar: Bar) {
  live aim = aim_on(pitch, bar)

  <Slider
    name="Distance"
    text={distance_text(@aim)}
    amount={@aim.distance}
    low={shortest}
    high={longest}
    on.slide={aim_unless_replaced(pitch, bar, Aim { ..@aim, distance: value })}
  />
  <Slider
    name="Turn"
    text={turn_text(@aim)}
    amount={@aim.turn}
    low={0}
    high={most_turn}
    step={turn_step}
    on.slide={aim_unless_replaced(pitch, bar, Aim { ..@aim, turn: value })}
  />
  <Slider
    name="Line"
    text={line_text(@aim)}
    amount={@aim.line}
    low={-widest_line}
    high={widest_line}
    on.slide={aim_unless_replaced(pitch, bar, Aim { ..@aim, line: value })}
  />
}

view Slider(name: Str, text: Str, amount: Int, low: Int, high: Int, step: Int = 1, on.slide: Int) {
  // A slider jumps to a finger at once. If the browser then takes that over to scroll, it goes
  // back.
  var before_touch = amount

  <div class="slider">
    <span aria-hidden="true">{name}</span>
    <input
      type="range"
      aria-label={name}
      aria-valuetext={text}
      min={low}
      max={high}
      step={step}
      value={amount}
      on.input={on.slide(value.clamp(low, high))}
      on.pointerdown={@before_touch = amount}
      on.pointercancel={on.slide(@before_touch)}
    />
    <b aria-hidden="true">{text}</b>
  </div>
}

// `who` names the pitcher, where there's more than one.
pub view Report(thrown: Thrown, pitch: Pitch, who: Str = "") {
  live middle = thrown.shot.flight.rest().place

  <div class="report" class.ringer={thrown.shot.lie == :ringer}>
    <svg viewBox="{@middle.x - 6.0} {@middle.y - 6.0} 12 12" aria-hidden="true">
      <Ground pitch={pitch}/>
      <Resting thrown={thrown}/>
      <TipLine thrown={thrown}/>
      for i, stake in pitch.stakes() key i { <StakeTop stake={stake}/> }
    </svg>
    <div>
      if not who.is_empty() { <small>{who}</small> }
      <h3>{thrown.shot.fate.title}</h3>
      <p>{story_of(thrown.shot.fate)}</p>
      if thrown.shot.lie != :ringer {
        <p class="gap">"From the stake: {lie_text(thrown.shot.lie).lower_ascii()}"</p>
      }
    </div>
  </div>
}
