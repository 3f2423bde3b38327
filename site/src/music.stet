// A small cobla, as a sardana's band is called, played by the browser's own synthesizer.
import browser
import ./scene { bar_seconds }

// A bar is in 6/8. Its tune is a list of MIDI pitches, each with a length in eighth notes.
data Bar { bass: Int, tune: List<(Int, Int)> }

const score: List<Bar> = [
  Bar { bass: 43, tune: [(74, 2), (71, 1), (67, 2), (71, 1)] },
  Bar { bass: 43, tune: [(74, 2), (76, 1), (74, 3)] },
  Bar { bass: 50, tune: [(72, 2), (69, 1), (66, 2), (69, 1)] },
  Bar { bass: 50, tune: [(72, 2), (74, 1), (72, 3)] },
  Bar { bass: 43, tune: [(71, 1), (72, 1), (74, 1), (79, 2), (78, 1)] },
  Bar { bass: 48, tune: [(76, 2), (72, 1), (76, 2), (79, 1)] },
  Bar { bass: 50, tune: [(78, 1), (76, 1), (74, 1), (72, 1), (71, 1), (69, 1)] },
  Bar { bass: 43, tune: [(67, 3), (67, 2), (71, 1)] },
]

const eighth = bar_seconds / 6.0

pub var is_on = false

// A browser allows sound only after a click or a key press, so this is made by the first.
var audio: AudioContext? = none

pub fn toggle() {
  @is_on = not @is_on
  if @audio is none and window.supports("AudioContext") { @audio = AudioContext() }
}

// Plays until the task that called it is stopped.
pub fn play() {
  context = @audio else return
  var start = 0.0
  loop {
    for bar in score {
      // Each bar is queued just ahead of time, on the audio clock, which keeps a steadier beat.
      start = max(start, context.current_time + 0.05)
      play_bar(context, bar, start)
      start += bar_seconds
      await sleep(
        Duration.from_ms(((start - context.current_time - 0.15) * 1000.0).to_int_clamped(100, 2000))
      )
    }
  }
}

fn play_bar(context: AudioContext, bar: Bar, start: F64) {
  var at = start
  for (pitch, eighths) in bar.tune {
    sound(context, pitch, at, F64(eighths) * eighth, loudness: 0.07)
    at += F64(eighths) * eighth
  }

  // The bass has the sardana's rhythm, which is one long note and two short ones.
  for (offset, interval, eighths) in [(0.0, 0, 2.5), (3.0, 7, 1.5), (5.0, 7, 0.8)] {
    sound(context, bar.bass + interval, start + offset * eighth, eighths * eighth, loudness: 0.1)
  }
}

// A sawtooth with its top filtered off is reedy, a little like the band's shawms.
fn sound(context: AudioContext, pitch: Int, start: F64, length: F64, loudness: F64) {
  frequency = 440.0 * F64(2).pow(F64(pitch - 69) / 12.0)
  reed = OscillatorNode(context, frequency: frequency, type: :sawtooth)
  filter = BiquadFilterNode(context, frequency: frequency * 4.0, type: :lowpass)
  volume = GainNode(context, gain: 0.0)
  volume.gain.set_value_at_time(0.0, start)
  volume.gain.linear_ramp_to_value_at_time(loudness, start + 0.02)
  volume.gain.linear_ramp_to_value_at_time(loudness * 0.6, start + length * 0.8)
  volume.gain.linear_ramp_to_value_at_time(0.0, start + length)
  reed.connect(filter)
  filter.connect(volume)
  volume.connect(context.destination)
  reed.start(start)
  reed.stop(start + length)
}

test "every bar has six eighth notes" {
  for bar in score { expect bar.tune.sum(note => note.1) == 6 }
}
