// What the controls for listening do. It drives the lineup, the scheduler and the follower.
import ./follower
import ./instruments { Instrument }
import ./lineup
import ./notes { Note }
import ./playheads { Cue }
import ./scheduler
import ./shapes { Zoom }
import ./speaker { Speaker, page_seconds }
import ./tunes { Tune }

pub var is_playing = false

// A task sees only the last of several changes, so this tells it of a stop that Play has followed.
var stop_count = 0

task perform {
  run while @is_playing
  restart on @stop_count

  await scheduler.run()
}

pub fn toggle() {
  if @is_playing { stop() } else { @is_playing = true }
}

// Plays from the top, even if something else was playing.
pub fn play_offer(take chosen: Tune) {
  stop()
  lineup.set_offer(chosen)
  @is_playing = true
}

pub fn stop_offer() {
  if lineup.is_offer { stop() }
}

fn stop() {
  for instrument in Instrument.all { Speaker.hush(instrument) }
  @is_playing = false
  @stop_count += 1
  lineup.set_offer(none)
  follower.rewind()
  scheduler.reset(follower.heard)
}

pub fn dive_through(zoom: Zoom) {
  @is_playing = true
  scheduler.begin_dive(zoom)
}

pub fn dive() { dive_through(scheduler.next_hole) }

pub fn set_endless(is_on: Bool) {
  lineup.set_endless(is_on)
  if is_on { dive() }
}

pub fn toggle_voice(instrument: Instrument) {
  lineup.toggle_muted(instrument)
  if lineup.muted.has(instrument) { Speaker.hush(instrument) }
}

// Sounds a note that has just been written, unless the loop is going to play it anyway.
pub fn audition(note: Note) {
  if @is_playing { return }
  Speaker.hush(:harp)  // A held key would otherwise pile up its notes until they clipped.
  scheduler.sound(Cue { instrument: :harp, note, beats: 2.0, volume: 1.0 }, page_seconds())
}
