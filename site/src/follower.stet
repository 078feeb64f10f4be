// Follows the sound as it comes out, so that the pictures keep time with it.
import ./lineup
import ./playheads { Playhead }
import ./score
import ./showing
import ./speaker { page_seconds, sleep_until }

pub var heard = Playhead {}
var heard_since: F64? = none

// How far the dive that's being heard has gone, from 0 to 1.
pub var descent = 0.0

// The step that the copy at this pace is playing, or none if that copy isn't being heard.
pub fn step_heard(pace: Int) -> Size? {
  if lineup.has_stand_in { return none }  // What's heard then isn't what's showing.
  voice = try lineup.voices.first_where(other => other.pace == pace)
  if @heard_since is none or lineup.muted.has(voice.instrument) { return none }
  score.step_at(showing.tune, voice.pace, @heard.tick)
}

// Waits until a tick that has been scheduled is due, and then moves on to it.
pub action follow(scheduled: Playhead, due: F64) {
  queue if running

  if due > page_seconds() { await sleep_until(due) }
  @heard = scheduled
  @heard_since = due
  update_descent()
}

// Goes back to the top of the card that's in front, and forgets the ticks that are still to come.
pub fn rewind() {
  follow.stop()
  @heard = Playhead { depth: @heard.depth }
  @heard_since = none
  @descent = 0.0
}

task follow_dive {
  run while @heard.dive is not none

  loop {
    _ = await Window.next_frame()
    update_descent()
  }
}

fn update_descent() {
  since = @heard_since else return
  part = (page_seconds() - since) / (@heard.beats(1) * lineup.beat_seconds)
  @descent = @heard.progress(part.clamp(0.0, 1.0))
}
