// The place that playing has reached, and how it dives through a hole.
//
// In a dive, everything speeds up until the copy behind the hole is as fast as the front one was.
// Meanwhile the voices fade out, and fade back in one card further down. Since that card holds the
// same tune, the dive ends where it began, and can be repeated for ever.
import ./instruments { Instrument }
import ./notes { Note }
import ./score
import ./shapes { Zoom }
import ./tunes { Tune }

// How many of its own steps the inner copy plays during a dive.
const dive_steps = 12

pub data Dive { zoom: Zoom, from: Size, to: Size }

// `depth` counts the holes that have been passed through.
pub data Playhead { tick: Size = 0, depth: Size = 0, dive: Dive? = none }

// A note to begin now. A beat is the time that a tick takes when there's no dive.
pub data Cue { instrument: Instrument, note: Note, beats: F64, volume: F64 }

pub fn Playhead.begin_dive(edit self, zoom: Zoom) {
  @dive = Dive { zoom, from: @tick, to: (@tick / zoom + dive_steps) * zoom }
}

pub fn Playhead.advance(edit self) {
  @tick += 1
  if @dive is some(dive) and @tick == dive.to {
    self = Playhead { tick: dive.to / dive.zoom, depth: @depth + 1 }
  }
}

// How long the next few ticks will take.
pub fn Playhead.beats(self, ticks: Size) -> F64 {
  dive = @dive else return F64(ticks)
  List.filled_by(ticks, ahead => 1.0 / dive.speed(F64(@tick + ahead) + 0.5)).sum()
}

// How far through its dive it is, from 0 to 1, once `part` of the current tick has gone by.
pub fn Playhead.progress(self, part: F64) -> F64 {
  dive = @dive else return 0.0
  dive.speed(F64(@tick) + part).ln() / F64(dive.zoom).ln()
}

// Gaining the same speed on each tick makes it grow exponentially with time, which sounds steady.
fn Dive.speed(self, tick: F64) -> F64 {
  1.0 + F64(@zoom - 1) * min((tick - F64(@from)) / F64(@to - @from), 1.0)
}

pub fn Playhead.cues(self, tune: Tune) -> List<Cue> {
  // Nothing in the score is left out.
  claim every entry in score.entries(tune, @tick) {
    any cue in result {
      cue.instrument == entry.voice.instrument and cue.note == entry.note
    }
  }

  // The copies stay in unison while diving through one of the tune's own holes.
  claim if @dive is none or @dive is some(dive) and tune.shape().zooms.all().has(dive.zoom) {
    every cue in result { cue.note == tune.notes[@tick % tune.notes.size] }
  }

  progress = @progress(0.0)
  front = @cues_behind(tune, 1, 1.0 - progress)
  dive = @dive else return front
  prove if tune.shape().zooms.all().has(dive.zoom) and @tick % dive.zoom == 0 {
    tune.notes[@tick / dive.zoom % tune.notes.size] == tune.notes[@tick % tune.notes.size]
  } by {
    score.survives_on_any_lap(tune.notes, dive.zoom, @tick / dive.zoom)
  }

  front + @cues_behind(tune, dive.zoom, progress)
}

// What the voices would play if the card at this pace were the front one.
fn Playhead.cues_behind(self, tune: Tune, pace: Size, volume: F64) -> List<Cue> {
  claim every cue in result {
    @tick % pace == 0 and cue.note == tune.notes[@tick / pace % tune.notes.size]
  }

  if @tick % pace != 0 { return [] }
  score.entries(tune, @tick / pace).map(entry => Cue {
    instrument: entry.voice.instrument,
    note: entry.note,
    beats: @beats(pace * entry.voice.pace),
    volume,
  })
}
