// The forge's figures, for each shoe on the rack. They're never saved, so they can't go out of
// date.
import ../forge/trials { Results, try_on }
import ../pit/tally { ringers_among }
import ../rules/bar { Bar }
import ../rules/pitch { Pitch }
import ../rules/rack { Hung }
import ./collection

var found = Map<Bar, Results>()

pub fn results_of(bar: Bar) -> Results { @found.get(bar) else Results { bar } }

// The ringers on one pitch, or the overall percentage for none. It's none until it's worked out.
pub fn figure_of(bar: Bar, pitch: Pitch?) -> Int? {
  results = try @found.get(bar)
  if pitch is some(one) {
    return ringers_among((try results.trials.get(Int(one))).fates)
  }

  if results.is_complete() { results.percent() } else { none }
}

pub live best: Map<Pitch?, Int?> = Map.of(
  Pitch.all.map(pitch => some(pitch)) + [none],
  pitch => (pitch, rack.best_of(collection.hanging.shoes.map(hung => figure_of(hung.bar, pitch)))),
)

// Goes on from where it was last stopped. A full rack takes a while, so one shoe can go first.
pub fn work_out(shoes: List<Hung>, first: Bar) {
  @found.retain((bar, _) => shoes.any(hung => hung.bar == bar))
  for hung in shoes.sorted_by(other => other.bar != first) {
    var so_far = results_of(hung.bar)
    for pitch in Pitch.all[so_far.trials.size..] {
      so_far.trials.push(await try_on(hung.shoe(), pitch))
      @found[hung.bar] = so_far
    }
  }
}
