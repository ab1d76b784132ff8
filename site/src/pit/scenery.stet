// The parts of a pitch that never move, drawn in inches.
import random
import ../rules/geometry { Vector }
import ../rules/pitch { Pitch, Stake, back_board, front_board, side_board }
import ../rules/scoring { counting_distance }
import ../rules/throw { stake_distance }

const near_edge = -40.0

// Scatters short strokes over the pit. One path of many is far cheaper than as many elements.
fn scatter(seed: Int, count: Int, length: F64) -> Text {
  var rng = random.new(seed), path = ""
  for _ in 0..count {
    x = near_edge + rng.float() * (back_board - near_edge)
    y = (rng.float() * 2.0 - 1.0) * side_board
    path.add(
      "M{x.round_to(1)} {y.round_to(1)}l{(rng.float() * length).round_to(1)} {((rng.float() - 0.5) * length / 3.0).round_to(1)}"
    )
  }

  path
}

const dark_grains = scatter(1, 320, 0.0)
const light_grains = scatter(2, 320, 0.0)
const scuffs = scatter(3, 90, 5.0)

pub view Ground(pitch: Pitch) {
  <g class="ground {pitch.ground.name}">
    <rect class="soil" x={near_edge} y="-20" width="64" height="40"/>
    <path class="scuffs" d={scuffs}/>
    <path class="grains" d={dark_grains}/>
    <path class="grains pale" d={light_grains}/>
    if pitch.slope > 0.0 { <Slope/> }
    for feet in 38..=41 {
      x = feet * 12 - stake_distance
      <line class="foot" x1={x} x2={x} y1={-side_board} y2={side_board}/>
    }
    for i, stake in pitch.stakes() key i {
      if not stake.counts { continue }
      <circle
        class="in-count"
        cx={stake.place.x}
        cy={stake.place.y}
        r={stake.radius + F64(counting_distance) / 10.0}
      />
    }
    <Boards/>
  </g>
}

view Slope() {
  for i, x in [-31.0, -18.0, -6.0, 6.0] key i {
    for y in [-12, 10] {
      <path class="slope" d="M{x - 1.5} {y}l1.5 1.2l1.5 -1.2m-3 1.4l1.5 1.2l1.5 -1.2"/>
    }
  }
}

view Boards() {
  <path
    class="board-shadow"
    d="M{front_board} {-side_board}H{back_board}V{side_board}H{front_board}z"
  />
  <rect class="board" x={near_edge} y={-side_board - 3.0} width="64" height="3"/>
  <rect class="board" x={near_edge} y={side_board} width="64" height="3"/>
  <rect class="board end" x={front_board - 4.0} y="-20" width="4" height="40"/>
  <rect class="board end" x={back_board} y="-20" width="4" height="40"/>
  for i, y in [-17.1, 17.1] key i {
    <circle class="bolt" cx={back_board + 1.5} cy={y} r="0.35"/>
  }
  for feet in 38..=41 {
    <text class="feet" x={feet * 12 - stake_distance} y={side_board + 1.6}>"{feet} ft"</text>
  }
}

// The shadow is drawn apart from the stake, so that shoes can lie between the two.
pub view StakeShadow(stake: Stake) {
  live end = stake.place + Vector { x: 3.2, y: 4.2 }

  <line
    class="stake-shadow"
    x1={stake.place.x}
    y1={stake.place.y}
    x2={@end.x}
    y2={@end.y}
    stroke-width={stake.radius * 2.0}
  />
}

pub view StakeTop(stake: Stake) {
  <g
    class="stake"
    class.guard={not stake.counts}
    class.timber={stake.radius > 1.2}
    transform="translate({stake.place.x} {stake.place.y}) scale({stake.radius})"
  >
    <circle r="0.9"/>
    <circle class="crown" r="0.5"/>
  </g>
}

// A small picture of a pitch, to go beside its name.
pub view Sign(pitch: Pitch) {
  <svg class="sign {pitch.ground.name}" viewBox="-9 -5.5 16 12" aria-hidden="true">
    <rect class="soil" x="-9" y="-5.5" width="16" height="12" rx="2"/>
    if pitch.slope > 0.0 {
      <path class="slope" d="M-7 -1l1.5 1.2l1.5 -1.2m-3 1.6l1.5 1.2l1.5 -1.2"/>
    }
    for i, stake in pitch.stakes() key i {
      <StakeTop stake={Stake { ..stake, radius: stake.radius + 0.5 }}/>
    }
  </svg>
}
