// A music box. Each wrap is a note, so every knot has a tune of its own.
import browser
import ./attempt { Move }
import ./knot { Region }
import ./options

// Notes are semitones above middle C. This scale is pentatonic, so any sequence sounds well.
const scale = [0, 2, 4, 7, 9]

// A browser allows sound only after a click or a key press, so this is made for the first note.
var audio: AudioContext? = none

// Notes rise from left to right, and as the knot grows.
fn note_for(region: Region, position: Int) -> Int {
  step = 2 * Int(region) + position
  12 * (step / scale.size) + scale[step % scale.size]
}

pub fn play_move(move: Move, wraps: [Region]) {
  match move {
    :wrapped(region) => play([note_for(region, wraps.size - 1)])
    :tucked(_) => play(List.filled_by(wraps.size, i => note_for(wraps[i], i)) + [24])
    :repeated(_) | :slipped => play([-11, -15])
    :too_short => play([-5])
  }
}

pub fn play_fanfare() { play([7, 12, 16, 19, 19, 16, 19, 24], seconds_apart: 0.14) }

fn play(notes: [Int], seconds_apart: F64 = 0.09) {
  claim if not old options.has_sound { pluck never called }

  if not options.has_sound { return }
  if @audio is none and window.supports("AudioContext") { @audio = AudioContext() }
  context = @audio else return
  for i, note in notes {
    pluck(context, note, context.current_time + seconds_apart * F64(i))
  }
}

fn pluck(context: AudioContext, note: Int, start: F64) {
  tone = OscillatorNode(context, frequency: 261.63 * (F64(note) / 12.0).exp2(), type: :triangle)
  volume = GainNode(context)
  volume.gain.set_value_at_time(0.16, start)
  volume.gain.exponential_ramp_to_value_at_time(0.001, start + 0.7)
  tone.connect(volume)
  volume.connect(context.destination)
  tone.start(start)
  tone.stop(start + 0.7)
}
