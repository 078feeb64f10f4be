// The synthesizer. A note is a sum of sine waves, each of which dies away at its own rate.
import math { tau }

// `lowest_hertz` is the instrument's C, and a note has faded to nothing after `ring_seconds`.
pub table Instrument | title: Str | lowest_hertz: F64 | attack_seconds: F64 | ring_seconds: F64 {
  chimes             | "Chimes"   | 523.25            | 0.002               | 1.5
  harp               | "Harp"     | 261.63            | 0.005               | 3.5
  reed               | "Reed"     | 261.63            | 0.06                | 6.0
  bass               | "Bass"     | 130.81            | 0.02                | 8.0
}

// `ratio` multiplies the note's frequency, and `damping` how fast it fades.
data Partial { ratio: F64, level: F64, damping: F64 }

fn Instrument.partials(self) -> List<Partial> {
  rows: List<(F64, F64, F64)> = match self {
    :chimes => [(1.0, 0.55, 1.0), (2.0, 0.1, 2.0), (4.0, 0.07, 4.0), (6.27, 0.03, 10.0)]
    :harp => [(1.0, 0.55, 1.0), (2.0, 0.22, 1.5), (3.0, 0.12, 2.5), (4.0, 0.05, 4.0)]
    :reed => [(1.0, 0.35, 1.0), (3.0, 0.16, 1.0), (5.0, 0.06, 1.3), (7.0, 0.02, 1.6)]
    :bass => [(1.0, 0.55, 1.0), (2.0, 0.24, 1.2), (3.0, 0.13, 1.6), (5.0, 0.04, 3.0)]
  }

  rows.map(((ratio, level, damping)) => Partial { ratio, level, damping })
}

// What's left of a partial with a damping of 1 when the note ends.
const final_level = 0.004

// The whole sound of one note, at `rate` samples a second.
pub fn Instrument.samples(self, semitones: Int, rate: F64) -> List<F32> {
  hertz = @lowest_hertz * (F64(semitones) / 12.0).exp2()
  var wave = List.filled((@ring_seconds * rate).to_int_clamped(), 0.0)
  for partial in @partials() { add_partial(edit wave, partial, hertz / rate) }

  // A note that began at full strength would click.
  attack = @attack_seconds * rate
  List.filled_by(wave.size, index => F32(wave[index] * min(F64(index) / attack, 1.0)))
}

// Each sample of a fading sine follows from the two before it, which is far quicker than calling
// `sin` for each one.
fn add_partial(edit wave: [F64], partial: Partial, cycles_per_sample: F64) {
  angle = tau * cycles_per_sample * partial.ratio
  fade = final_level.pow(partial.damping / F64(wave.size))
  pull = 2.0 * fade * angle.cos()
  var current = 0.0, next = partial.level * angle.sin()
  for edit sample in wave {
    sample += current
    following = pull * next - fade * fade * current
    current = next
    next = following
  }
}
