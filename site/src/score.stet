// What the fast and slow copies play. Time is counted in ticks, one for each step of the fastest.
import ./instruments { Instrument }
import ./notes { Note }
import ./shapes { Zoom, Zooms, max_zoom, survives, zoomed_step }
import ./tunes { Tune }

// How many ticks each of a copy's notes lasts.
pub type Pace = Int where 1 <= it <= max_zoom * max_zoom

pub data Voice { key instrument: Instrument, pace: Pace }

// A note that a voice begins on some tick.
pub data Entry { voice: Voice, note: Note }

// The copies that are heard, from the fastest to the slowest: the tune, what's seen through each
// hole, and what's seen through two holes.
pub fn voices(zooms: Zooms) -> List<Voice> {
  claim any voice in result { voice.pace == 1 }
  claim every zoom in zooms.all() {
    any voice in result { voice.pace == zoom }
  }

  claim any voice in result { voice.pace == zooms.first * (zooms.second else zooms.first) }

  // Each has its own speed and its own instrument, so muting one never silences another.
  claim every later in 0..result.size {
    every earlier in 0..later {
      result[earlier].pace < result[later].pace
        and result[earlier].instrument != result[later].instrument
    }
  }

  other = zooms.second else zooms.first
  var band: List<Voice> = [
    Voice { instrument: :chimes, pace: 1 },
    Voice { instrument: :harp, pace: min(zooms.first, other) },
  ]
  if other != zooms.first {
    band.push(Voice { instrument: :reed, pace: max(zooms.first, other) })
  }

  band.push(Voice { instrument: :bass, pace: Int(zooms.first) * other })
  band
}

// The step that a copy has reached. Each copy just plays the tune from the top, at its own pace.
pub fn step_at(tune: Tune, pace: Pace, tick: Size) -> Size { tick / pace % tune.notes.size }

pub fn entries(tune: Tune, tick: Size) -> List<Entry> {
  // Every copy that's due begins one note, and no other does.
  claim result.map(entry => entry.voice)
    == voices(tune.shape().zooms).filter(voice => tick % voice.pace == 0)

  // Whenever a slow copy begins a note or a rest, the fast one is beginning the same.
  claim every entry in result { entry.note == tune.notes[tick % tune.notes.size] }

  var begun = List<Entry>()
  for voice in voices(tune.shape().zooms) {
    if tick % voice.pace != 0 { continue }
    proof voice_agrees(tune, voice, tick)
    begun.push(Entry { voice, note: tune.notes[step_at(tune, voice.pace, tick)] })
  }

  begun
}

// Every copy plays the whole tune, lap after lap, at its own pace.
pub proof fn plays_every_note(tune: Tune, voice: Voice, count: Size, tick: Size) {
  require voices(tune.shape().zooms).has(voice) and tick == count * voice.pace
  claim entries(tune, tick).has(Entry { voice, note: tune.notes[count % tune.notes.size] })

  voice_agrees(tune, voice, tick)
}

// A voice's pace is 1, a zoom or a product of two, and the tune survives each zoom in turn.
proof fn voice_agrees(tune: Tune, voice: Voice, tick: Size) {
  require voices(tune.shape().zooms).has(voice) and tick % voice.pace == 0
  claim tune.notes[step_at(tune, voice.pace, tick)] == tune.notes[tick % tune.notes.size]

  zoom = tune.shape().zooms.first
  other = tune.shape().zooms.second else zoom
  count = tick / voice.pace
  if voice.pace == zoom or voice.pace == other {
    survives_on_any_lap(tune.notes, voice.pace, count)
  } else if voice.pace != 1 {
    survives_on_any_lap(tune.notes, zoom, count)
    survives_on_any_lap(tune.notes, other, count * zoom)
  }
}

pub proof fn survives_on_any_lap(melody: [Note], zoom: Zoom, count: Int) {
  require melody.size > 0 and count >= 0 and survives(melody, zoom)
  claim melody[count * zoom % melody.size] == melody[count % melody.size]

  wraps_either_way(count, zoom, melody.size)
}

proof fn wraps_either_way(count: Int, zoom: Int, length: Int) {
  require count >= 0 and zoom >= 0 and length > 0
  claim count % length * zoom % length == count * zoom % length
}
