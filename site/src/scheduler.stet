// Hands tones to the speaker before they're due, so that a busy page doesn't make them late.
import ./follower
import ./lineup
import ./playheads { Cue, Playhead }
import ./shapes { Zoom }
import ./showing
import ./speaker { Speaker, Tone, page_seconds, sleep_until }

// How far ahead to schedule. A tone that has been scheduled can only be silenced, so a control may
// be heard this late.
//
// On a slow device, a change to the notes may hold the page up for 0.7 s. The lead for a holdup
// outlasts that and the drawing that catches up, and keeps no control waiting for a whole second.
pub table Lead | seconds: F64 {
  usual        | 0.15
  holdup       | 0.95
}

// This stays false after Play until the speaker has warmed up.
var has_started = false

// The next tick to be scheduled, and when it's due.
var upcoming = Playhead {}
var upcoming_due = 0.0

live open_holes = lineup.tune.shape().zooms.all()

// With two holes, dives take each in turn.
pub live next_hole = @open_holes[@upcoming.depth % @open_holes.size]

// Keeps the usual lead until the task that waits for it is stopped.
pub fn run() {
  // Starting the audio can take longer than the lead, which would crowd the first notes together.
  _ = await Speaker.warm_up()
  @has_started = true
  @upcoming_due = page_seconds() + Lead.usual.seconds
  loop {
    schedule_ahead(:usual)
    await sleep_until(@upcoming_due - Lead.usual.seconds)
  }
}

// Nothing more is scheduled until the next run, which begins at `start`.
pub fn reset(start: Playhead) {
  @has_started = false
  @upcoming = start
}

pub fn begin_dive(zoom: Zoom) {
  if @upcoming.dive is none { @upcoming.begin_dive(zoom) }
}

// Schedules each tick that's due within the lead, so the tune plays on if the page is busy till
// then.
pub fn schedule_ahead(lead: Lead) {
  if not @has_started { return }

  // After a stall, the tune goes on from where it was, and doesn't rush to catch up.
  now = page_seconds()
  @upcoming_due = max(@upcoming_due, now)
  while @upcoming_due <= now + lead.seconds { schedule_tick() }
}

fn schedule_tick() {
  steer()
  for cue in @upcoming.cues(lineup.tune) {
    if not lineup.muted.has(cue.instrument) { sound(cue, @upcoming_due) }
  }

  follower.follow(@upcoming, @upcoming_due)
  @upcoming_due += @upcoming.beats(1) * lineup.beat_seconds
  @upcoming.advance()
}

// A dive is given up if its hole has been closed by a change of zoom.
fn steer() {
  if lineup.is_offer { return }  // It has no postcard to fall through.
  if @upcoming.dive is some(dive) and not @open_holes.has(dive.zoom) { @upcoming.dive = none }
  if lineup.is_endless { begin_dive(@next_hole) }
}

pub fn sound(cue: Cue, start: F64) {
  :pitch(degree) = cue.note else return
  Speaker.play(Tone {
    instrument: cue.instrument,
    semitones: showing.scale.semitones[degree],
    start,
    seconds: cue.beats * lineup.beat_seconds,
    volume: cue.volume,
  })
}
