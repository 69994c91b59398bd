// A soft note for each flap, heard on that fin's side, and a chime for each catch.
import browser
import icons { Icon }
import ./playheads
import ./settings

// These make a pentatonic scale, in which any word is in tune.
const frequencies = [196.0, 220.0, 261.63, 293.66, 329.63]

var audio: AudioContext? = none

// These were made before the dive was loaded or a word was taken back, so they get no chime.
var silent_catches = playheads.meal.catches

pub fn silence_catches_so_far() { @silent_catches = playheads.meal.catches }

// A browser allows sound only if it begins in a click or a key press, so call this from one.
pub fn wake() {
  if @audio is none and window.supports("AudioContext") { @audio = AudioContext() }
}

task sound_flaps {
  run while playheads.is_swimming
  restart on playheads.flaps_done

  flap = playheads.flaps[playheads.flaps_done]
  frequency = frequencies[Int(flap.letter) % frequencies.size]
  match flap.side {
    :left => ring(frequency, pan: -0.7)
    :right => ring(frequency * 2.0, pan: 0.7)
  }
}

task sound_catches {
  run while playheads.meal.catches > @silent_catches
  restart on playheads.meal.catches

  for at, frequency in frequencies { ring(frequency * 4.0, delay: F64(at) * 0.05) }
}

fn ring(frequency: F64, pan: F64 = 0.0, delay: F64 = 0.0) {
  if settings.is_muted { return }
  context = @audio else return
  start = context.current_time + delay
  tone = OscillatorNode(context, frequency: frequency, type: :sine)
  volume = GainNode(context, gain: 0.0)
  volume.gain.set_value_at_time(0.0, start)
  volume.gain.linear_ramp_to_value_at_time(0.09, start + 0.015)
  volume.gain.exponential_ramp_to_value_at_time(0.0005, start + 0.9)
  panner = StereoPannerNode(context, pan: pan)
  tone.connect(volume)
  volume.connect(panner)
  panner.connect(context.destination)
  tone.start(start)
  tone.stop(start + 0.9)
}

pub view MuteButton() {
  <button
    class="ghost icon"
    aria-label="Mute"
    aria-pressed={settings.is_muted}
    on.click={settings.toggle_mute()}
  >
    <Icon name={if settings.is_muted { icons.volume_x } else { icons.volume_2 }}/>
  </button>
}
