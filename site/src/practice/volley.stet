// A hundred throws at once, which show what one throw can't.
import ../pit/shoes { Outline, Placed }
import ../pit/tally { FateBar, FateKey }
import ../rules/body { Pose }
import ../rules/coach
import ../rules/pitch { Pitch }
import ../rules/shoe { Shoe }
import ../rules/throw { Aim }
import ../rules/verdict { Fate, ringers_among }

pub const size = 100

pub data Volley { aim: Aim, rests: List<Pose>, fates: List<Fate> }

pub fn Volley.new(shoe: Shoe, pitch: Pitch, aim: Aim, first_luck: Int) -> Volley {
  shots = coach.volley(shoe, pitch, aim, size, first_luck)
  Volley { aim, rests: shots.map(shot => shot.flight.rest()), fates: shots.map(shot => shot.fate) }
}

pub view Scatter(volley: Volley, shoe: Shoe) {
  for i, rest in volley.rests key i {
    <g class="scattered" class.ringer={volley.fates[i].is_ringer} style.animation-delay="{i * 8}ms">
      <Placed shoe={shoe} pose={rest}><Outline shoe={shoe}/></Placed>
    </g>
  }
}

pub view Summary(volley: Volley) {
  <h3>"{ringers_among(volley.fates).with_noun("ringer", "ringers")} in {size}"</h3>
  <FateBar fates={volley.fates}/>
  <FateKey fates={copy volley.fates}/>
}
