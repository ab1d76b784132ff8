// Tries the shoe on every pitch, each time that it changes.
import ../pit/aims
import ../pit/scenery { Sign }
import ../pit/tally { FateBar, FateKey }
import ../practice/practice
import ../rooms
import ../rules/pitch { Pitch }
import ./trials { Results, Trial, throws, try_the_rest }
import ./workshop

var latest: Results? = none

// The last shoe that was tried on every pitch, before this one.
var previous: Results? = none

live results = if @latest is some(found) and found.bar == workshop.shoe.bar {
  copy found
} else {
  Results { bar: workshop.shoe.bar }
}

fn watch(trial: Trial) {
  aims.set_aim(trial.pitch, copy @results.bar, trial.aim)
  rooms.enter(:practice)
  practice.choose(trial.pitch)
}

pub view Bench() {
  task try_everywhere {
    run while workshop.pull is none
    restart on workshop.shoe.bar

    if @latest is some(last) and last.is_complete() and last.bar != workshop.shoe.bar {
      @previous = last
    }

    @latest = copy @results
    await try_the_rest(copy workshop.shoe, copy @results, so_far => { @latest = so_far })
  }

  <section class="panel">
    <header>
      <div>
        <h2>"How it pitches"</h2>
        <p class="hint">"Ringers in {throws} throws on each pitch, at the coach's aim."</p>
      </div>
      <p class="overall">
        if @results.is_complete() {
          <b>"{@results.percent()}%"</b>
          <Change
            by={@previous.map(last => last.percent()).map(before => @results.percent() - before)}
          />
        } else {
          <span class="spinner" role="img" aria-label="Trying the shoe"></span>
        }
      </p>
    </header>
    <div class="trials">
      for i, pitch in Pitch.all key i {
        <Row pitch={pitch} trial={@results.trials.get(i)} before={@previous?.trials.get(i)}/>
      }
    </div>
    <FateKey/>
    <p class="hint">"Choose a pitch to take that aim into practice."</p>
  </section>
}

view Row(pitch: Pitch, trial: Trial?, before: Trial?) {
  <button
    class="plain trial"
    disabled={trial is none}
    on.click={if trial is some(done) { watch(done) }}
  >
    <Sign pitch={pitch}/>
    <span class="name">{pitch.title}</span>
    <span class="score">
      if trial is some(done) {
        <Change by={before.map(last => done.ringers() - last.ringers())}/>
        <b>{done.ringers()}</b>
      }
    </span>
    <span class="bar"><FateBar fates={trial?.fates else []}/></span>
  </button>
}

view Change(by: Int?) {
  if by is some(change) and change != 0 {
    <small class="change" class.worse={change < 0}>
      "{if change < 0 { "−" } else { "+" }}{change.abs()}"
    </small>
  }
}
