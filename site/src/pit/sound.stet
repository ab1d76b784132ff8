// The thud of a landing and the ring of iron, made from plain tones.
import browser
import icons { Icon }
import storage
import ../rules/flight { Flight }

live is_on = storage.slot("sound", true)

// A browser allows sound only after a click or a key press, so this is made for the first throw.
var audio: AudioContext? = none

// A steel bar's overtones aren't multiples of its lowest note, which is what makes it clank.
const overtones = [1.0, 2.76, 5.4]

// Plays what happens after one step of a flight, up to and including a later one.
pub fn play_between(flight: Flight, from: Int, to: Int) {
  if from < flight.landing_step <= to { tone(85.0, 0.35, 0.14) }

  blows = flight.clanks.filter(clank => from < clank.step <= to)
  hardest = blows.max_by(clank => clank.speed.to_int_clamped()) else return
  note = (if hardest.stake.radius > 1.0 { 330.0 } else { 760.0 }) + 9.0 * F64(hardest.link)
  for overtone in overtones {
    tone(note * overtone, min(0.2, hardest.speed / 500.0) / overtone, 0.7 / overtone)
  }
}

fn tone(frequency: F64, loudness: F64, seconds: F64) {
  if not @is_on.value { return }
  if @audio is none and window.supports("AudioContext") { @audio = AudioContext() }
  context = @audio else return
  now = context.current_time
  oscillator = OscillatorNode(context, frequency: frequency)
  volume = GainNode(context)
  volume.gain.set_value_at_time(loudness, now)
  volume.gain.exponential_ramp_to_value_at_time(0.0001, now + seconds)
  oscillator.connect(volume)
  volume.connect(context.destination)
  oscillator.start(now)
  oscillator.stop(now + seconds)
}

pub view SoundButton() {
  <button
    class="ghost icon"
    aria-label="Sound"
    aria-pressed={@is_on.value}
    on.click={@is_on.set(not @is_on.value)}
  >
    if @is_on.value { <Icon name={icons.volume_2}/> } else { <Icon name={icons.volume_x}/> }
  </button>
}
