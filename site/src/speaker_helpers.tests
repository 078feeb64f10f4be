// A speaker that makes no sound, and what it has been asked to play.
import ./instruments { Instrument }
import ./speaker { Speaker, Tone }

pub data FakeSpeaker {}

pub FakeSpeaker is Speaker {
  fn warm_up(self) -> Speaker.warm_up { :ready }
  fn play(self, _tone: Tone) {}
  fn hush(self, _instrument: Instrument) {}
}

pub fn tones(instrument: Instrument) -> List<Tone> {
  Speaker.play.calls.map(call => call.args.tone).filter(tone => tone.instrument == instrument)
}

pub fn pitches(instrument: Instrument) -> List<Int> {
  tones(instrument).map(tone => tone.semitones)
}

pub fn hushed() -> List<Instrument> { Speaker.hush.calls.map(call => call.args.instrument) }

// An instrument's tones in its first `ticks`, each as its pitch, its first tick and its length. At
// a tempo of 600, a tick is a tenth of a second.
pub fn played(instrument: Instrument, ticks: Int) -> List<(Int, Int, Int)> {
  beginning = tones(:chimes)[0].start
  tones(instrument)
    .filter(tone => tone.volume == 1.0)
    .map(tone => (tone.semitones, in_ticks(tone.start - beginning), in_ticks(tone.seconds)))
    .filter(((_, start, _)) => start < ticks)
}

fn in_ticks(seconds: F64) -> Int {
  ticks = (seconds * 10.0).round()
  expect ticks.is_near(seconds * 10.0, 0.001)
  ticks.to_int_clamped()
}
