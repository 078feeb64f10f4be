// Plays the piece, and says how far it has got.
import ./instruments { Instrument }
import ./notes { Note }
import ./score
import ./speaker { Speaker, Tone, page_seconds }
import ./studio

// Tones are scheduled this far ahead, so that a busy page doesn't make them late.
const lead_seconds = 0.15
const audition_seconds = 0.4

pub var is_playing = false
pub var muted = Set<Instrument>()

// The tick that's being heard, which is behind the one that's being scheduled.
pub var tick: Size? = none

// While a merge is under review, it's the outcome that's heard.
live tune = studio.pending_merge?.after else studio.tune
pub live voices = score.voices(studio.shape)

pub fn toggle() {
  @is_playing = not @is_playing
  if @is_playing { return }
  show.stop()
  @tick = none
  Speaker.hush()
}

pub fn toggle_voice(instrument: Instrument) {
  if @muted.has(instrument) { @muted.swap_remove(instrument) } else { @muted.add(instrument) }
}

// The step that the copy at this pace is playing, or none if that copy isn't being heard.
pub fn step_heard(pace: Int) -> Size? {
  voice = try @voices.first_where(other => other.pace == pace)
  if @muted.has(voice.instrument) { return none }
  score.step_at(studio.tune, voice.pace, try @tick)
}

// Sounds a note that has just been written, unless the loop is going to play it anyway.
pub fn audition(note: Note) {
  if not @is_playing { sound(note, :harp, page_seconds(), audition_seconds) }
}

task perform {
  run while @is_playing

  var next: Size = 0, due = page_seconds() + lead_seconds
  loop {
    // After a stall, the tune goes on from where it was, and doesn't rush to catch up.
    due = max(due, page_seconds())
    seconds = 60.0 / F64(studio.piece.tempo)
    for entry in score.entries(@tune, next) {
      if @muted.has(entry.voice.instrument) { continue }
      sound(entry.note, entry.voice.instrument, due, seconds * F64(entry.voice.pace))
    }

    show(next, due)
    next += 1
    due += seconds
    await sleep_until(due - lead_seconds)
  }
}

fn sound(note: Note, instrument: Instrument, start: F64, seconds: F64) {
  :pitch(degree) = note else return
  Speaker.play(Tone { instrument, semitones: studio.scale.semitones[degree], start, seconds })
}

action show(reached: Size, due: F64) {
  queue if running

  await sleep_until(due)
  @tick = reached
}

fn sleep_until(time: F64) {
  await sleep(Duration.from_ms(((time - page_seconds()) * 1000.0).to_int_clamped(low: 0)))
}
