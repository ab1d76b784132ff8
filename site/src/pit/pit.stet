// A pitch seen from above, with a chalk outline of the shoe that can be dragged to aim.
import ../rules/geometry { Vector }
import ../rules/pitch { Pitch }
import ../rules/shoe { Shoe }
import ./aims { aim_on }
import ./picked { aim_unless_replaced }
import ./scenery { Ground, StakeShadow, StakeTop }
import ./shoes { Flying, Outline, Placed, Resting, Thrown }

const corner = Vector { x: -38.0, y: -18.5 }
const size = Vector { x: 60.0, y: 37.0 }

// The knob that turns the outline is this far ahead of its balance point.
const knob_arm = Vector { x: 0.0, y: -7.0 }
const knob_reach = 2.2

// A drag moves the outline, and keeps the offset at which it was picked up, or else turns it.
type Drag = moving(Vector) | turning

fn place_of(event: PointerEvent) -> Vector {
  corner + Vector { x: event.x, y: event.y } * (size.x / event.width)
}

// The view closes in on a throw that stays near the stakes.
fn deserves_close_up(thrown: Thrown) -> Bool {
  not thrown.shot.flight.clanks.is_empty() and thrown.shot.flight.rest().place.length() < 7.0
}

// `aimed` is the shoe to aim, if the player may. The children are drawn on the ground.
pub view Pit(
  pitch: Pitch,
  aimed: Shoe?,
  resting: List<Thrown>,
  flying: Thrown?,
  on.rest,
  children: view(),
) {
  var drag: Drag? = none
  var pointer = 0

  fn press(event: PointerEvent) {
    shoe = aimed else return
    if event.button != 0 or @drag is not none { return }
    @pointer = event.id
    (place, target) = (place_of(event), aim_on(pitch, shoe.bar).target())
    @drag = if (target.to_pit(knob_arm) - place).length() < knob_reach {
      :turning
    } else if (target.place - place).length() < 5.0 {
      :moving(target.place - place)
    } else {
      :moving(Vector.zero())
    }

    follow(event)
  }

  fn follow(event: PointerEvent) {
    shoe = aimed else return
    if event.id != @pointer { return }
    aim = aim_on(pitch, shoe.bar)
    match @drag else return {
      :moving(offset) =>
        aim_unless_replaced(pitch, shoe.bar, aim.moved_to(place_of(event) + offset))
      :turning => aim_unless_replaced(pitch, shoe.bar, aim.turned_toward(place_of(event)))
    }
  }

  fn let_go(event: PointerEvent) {
    if event.id == @pointer { @drag = none }
  }

  <svg
    class="pit picture"
    class.aiming={aimed is not none}
    style.--proportions={size.x / size.y}
    viewBox="{corner.x} {corner.y} {size.x} {size.y}"
    role="img"
    aria-label="{pitch.title}, seen from above"
    on.pointerdown={press(event)}
    on.pointermove={follow(event)}
    on.pointerup={let_go(event)}
    on.pointercancel={let_go(event)}
  >
    <g class="camera" class.close={flying.map(deserves_close_up) else false}>
      <Ground pitch={pitch}/>
      for i, stake in pitch.stakes() key i { <StakeShadow stake={stake}/> }
      children()
      for thrown in resting { <Resting thrown={thrown}/> }
      if aimed is some(shoe) { <Chalk shoe={shoe} pitch={pitch}/> }
      if flying is some(thrown) {
        <Flying key={thrown.number} thrown={thrown} on.rest={on.rest()}/>
      }
      for i, stake in pitch.stakes() key i { <StakeTop stake={stake}/> }
    </g>
  </svg>
}

// Where the shoe is meant to land, and the patch that it usually lands in.
view Chalk(shoe: Shoe, pitch: Pitch) {
  live target = aim_on(pitch, shoe.bar).target()
  live spread = aim_on(pitch, shoe.bar).spread().place * 2.0
  live knob = @target.to_pit(knob_arm)

  <g class="chalk">
    <path class="guide" d="M{corner.x} {@target.place.y}H{@target.place.x}L{@knob.x} {@knob.y}"/>
    <ellipse
      class="spread"
      cx={@target.place.x}
      cy={@target.place.y}
      rx={@spread.x}
      ry={@spread.y}
    />
    <Placed shoe={shoe} pose={@target}><Outline shoe={shoe} class="outline"/></Placed>
    <circle class="middle" cx={@target.place.x} cy={@target.place.y} r="0.3"/>
    <g class="knob" transform="translate({@knob.x} {@knob.y})">
      <circle r="1"/>
      <path d="M.45 .2A.5 .5 0 1 1 .4 -.3m.05 -.32v.34h-.34"/>
    </g>
  </g>
}
