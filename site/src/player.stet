// Plays the piece, and says how far it has got.
import ./instruments { Instrument }
import ./notes { Note }
import ./playheads { Cue, Playhead }
import ./score
import ./shapes { Zoom }
import ./showing
import ./speaker { Speaker, Tone, page_seconds }
import ./tunes { Tune }

// Tones are scheduled this far ahead, so that a busy page doesn't make them late.
const lead_seconds = 0.15

// On a slow device, a change to the notes may hold the page up for 0.7 s. This outlasts that and
// the drawing that catches up, and keeps no other change waiting for a whole second.
const holdup_lead_seconds = 0.95

pub var is_playing = false
pub var is_endless = false
pub var muted = Set<Instrument>()

// A task sees only the last of several changes, so this tells it of a stop that Play has followed.
var stop_count = 0

// `upcoming` is the next tick to be scheduled, and `heard` follows it as the sound comes out.
var upcoming = Playhead {}
var upcoming_due: F64? = none
pub var heard = Playhead {}
var heard_since: F64? = none

// How far the dive that's being heard has gone, from 0 to 1.
pub var descent = 0.0

// A tune from the finder, for as long as it's being played.
var offered: Tune? = none
pub live is_playing_offer = @offered is not none

// An offer, or the outcome of a merge that's under review, is heard in place of what's showing.
live stand_in = if @is_playing_offer { @offered } else { showing.pending_merge?.after }
live tune = @stand_in else showing.tune
live zooms = @tune.shape().zooms()
live beat_seconds = 60.0 / F64(showing.piece.tempo)
pub live voices = score.voices(showing.shape)

// With two holes, dives take each in turn.
live next_hole = @zooms[@upcoming.depth % @zooms.size]

pub fn toggle() {
  if @is_playing { stop() } else { @is_playing = true }
}

// Plays from the top, even if something else was playing.
pub fn play_offer(take chosen: Tune) {
  stop()
  @offered = chosen
  @is_playing = true
}

pub fn stop_offer() {
  if @is_playing_offer { stop() }
}

fn stop() {
  show.stop()
  for instrument in Instrument.all { Speaker.hush(instrument) }
  @is_playing = false
  @stop_count += 1
  @offered = none
  @heard = Playhead { depth: @heard.depth }
  @upcoming = @heard
  @upcoming_due = none
  @heard_since = none
  @descent = 0.0
}

pub fn dive_through(zoom: Zoom) {
  @is_playing = true
  if @upcoming.dive is none { @upcoming.begin_dive(zoom) }
}

pub fn dive() { dive_through(@next_hole) }

pub fn set_endless(is_on: Bool) {
  @is_endless = is_on
  if is_on { dive() }
}

pub fn toggle_voice(instrument: Instrument) {
  if @muted.has(instrument) {
    @muted.swap_remove(instrument)
  } else {
    @muted.add(instrument)
    Speaker.hush(instrument)
  }
}

// The step that the copy at this pace is playing, or none if that copy isn't being heard.
pub fn step_heard(pace: Int) -> Size? {
  if @stand_in is not none { return none }  // What's heard then isn't what's showing.
  voice = try @voices.first_where(other => other.pace == pace)
  if @heard_since is none or @muted.has(voice.instrument) { return none }
  score.step_at(showing.tune, voice.pace, @heard.tick)
}

// Sounds a note that has just been written, unless the loop is going to play it anyway.
pub fn audition(note: Note) {
  if @is_playing { return }
  Speaker.hush(:harp)  // A held key would otherwise pile up its notes until they clipped.
  sound(Cue { instrument: :harp, note, beats: 2.0, volume: 1.0 }, page_seconds())
}

task perform {
  run while @is_playing
  restart on @stop_count

  // Starting the audio can take longer than the lead, which would crowd the first notes together.
  _ = await Speaker.warm_up()
  loop {
    due = schedule_ahead(lead_seconds)
    await sleep_until(due - lead_seconds)
  }
}

// What has been scheduled can only be silenced, so until it's played, other changes are heard late.
pub fn prepare_for_holdup() {
  if @upcoming_due is not none { _ = schedule_ahead(holdup_lead_seconds) }
}

// A busy browser puts the pointer and the drawing before its timers, so the pointer calls this too.
pub fn keep_ahead() {
  if @upcoming_due is not none { _ = schedule_ahead(lead_seconds) }
}

// Schedules each tick that's due within `seconds`, and returns when the next one is.
fn schedule_ahead(seconds: F64) -> F64 {
  // After a stall, the tune goes on from where it was, and doesn't rush to catch up.
  now = page_seconds()
  var due = max(@upcoming_due else (now + lead_seconds), now)
  while due <= now + seconds { due += schedule_tick(due) }
  @upcoming_due = due
  due
}

// Returns how many seconds the tick lasts.
fn schedule_tick(due: F64) -> F64 {
  steer()
  for cue in @upcoming.cues(@tune) {
    if not @muted.has(cue.instrument) { sound(cue, due) }
  }

  show(@upcoming, due)
  seconds = @upcoming.beats(1) * @beat_seconds
  @upcoming.advance()
  seconds
}

// A dive is given up if its hole has been closed by a change of zoom.
fn steer() {
  if @is_playing_offer { return }  // It has no postcard to fall through.
  if @upcoming.dive is some(current) and not @zooms.has(current.zoom) { @upcoming.dive = none }
  if @is_endless and @upcoming.dive is none { @upcoming.begin_dive(@next_hole) }
}

fn sound(cue: Cue, start: F64) {
  :pitch(degree) = cue.note else return
  Speaker.play(Tone {
    instrument: cue.instrument,
    semitones: showing.scale.semitones[degree],
    start,
    seconds: cue.beats * @beat_seconds,
    volume: cue.volume,
  })
}

action show(reached: Playhead, due: F64) {
  queue if running

  if due > page_seconds() { await sleep_until(due) }
  @heard = reached
  @heard_since = due
  update_descent()
}

task follow_dive {
  run while @heard.dive is not none

  loop {
    _ = await Window.next_frame()
    update_descent()
  }
}

fn update_descent() {
  since = @heard_since else return
  part = (page_seconds() - since) / (@heard.beats(1) * @beat_seconds)
  @descent = @heard.progress(part.clamp(0.0, 1.0))
}

fn sleep_until(time: F64) {
  await sleep(Duration.from_ms(((time - page_seconds()) * 1000.0).ceil().to_int_clamped(low: 0)))
}
