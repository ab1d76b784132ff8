// The forge's figures, for each shoe on the rack. They're never saved, so they can't go out of
// date.
import ../forge/trials { Results, try_the_rest }
import ../rules/bar { Bar }
import ../rules/pitch { Pitch }
import ../rules/rack { Hung }
import ./collection

// What a figure tells: the ringers on one pitch, or the percentage over all of them.
pub type Measure = ringers_on(Pitch) | overall

const measures: List<Measure> =
  Pitch.all.map(pitch => Measure.ringers_on(pitch)) + [Measure.overall]

var found = Map<Bar, Results>()

pub fn results_of(bar: Bar) -> Results { @found.get(bar) else Results { bar } }

// It's none until it's worked out.
pub fn figure_of(bar: Bar, measure: Measure) -> Int? {
  results = try @found.get(bar)
  match measure {
    :ringers_on(pitch) => (try results.trials.get(Int(pitch))).ringers()
    :overall => if results.is_complete() { results.percent() } else { none }
  }
}

// A measure is only here once every shoe has its figure.
pub live best: Map<Measure, Int> = best_among(collection.hanging.shoes)

fn best_among(shoes: [Hung]) -> Map<Measure, Int> {
  var highest = Map<Measure, Int>()
  for measure in measures {
    highest[measure] = rack.best_of(shoes.map(hung => figure_of(hung.bar, measure))) else continue
  }

  highest
}

// Goes on from where it was last stopped. A full rack takes a while, so one shoe can go first.
pub fn work_out(shoes: List<Hung>, first: Bar) {
  @found.retain((bar, _) => shoes.any(hung => hung.bar == bar))
  for hung in shoes.sorted_by(other => other.bar != first) {
    await try_the_rest(hung.shoe(), results_of(hung.bar), so_far => { @found[hung.bar] = so_far })
  }
}
