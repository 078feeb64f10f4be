import ./helpers { tune_of }

test "a dive lands on the inner copy's next step, at the old speed" (start: u16, zoom: Zoom) {
  var playhead = Playhead { tick: start }
  playhead.begin_dive(zoom)
  expect playhead.progress(0.0) == 0.0
  var last = playhead
  while playhead.dive is not none {
    last = playhead
    playhead.advance()
  }

  expect playhead == Playhead { tick: last.tick / zoom + 1, depth: 1 }
  expect last.progress(1.0).is_near(1.0, 0.000001)
  expect (last.beats(1) * F64(zoom)).is_near(1.0, 0.02)
}

test "in a dive the voices stay in unison, and each fades in as much as it fades out" {
  tune = tune_of("3-12024505")
  var playhead = Playhead { tick: 5 }
  playhead.begin_dive(3)
  while playhead.dive is not none {
    cues = playhead.cues(tune)
    expect cues.all(cue => cue.note == tune.notes[playhead.tick % 8])
    if playhead.tick % 3 == 0 {
      chimes = cues.filter(cue => cue.instrument == :chimes)
      expect chimes.sum(cue => cue.volume).is_near(1.0, 0.000001)
    }

    playhead.advance()
  }
}

test "in a dive every voice hands over to its twin on the next card" {
  tune = tune_of("3x5-12324232")
  zoom: Zoom = each(3, 5)
  var playhead = Playhead {}
  playhead.begin_dive(zoom)
  cues = playhead.cues(tune)
  expect cues.map(cue => cue.instrument) == Instrument.all[..] + Instrument.all
  expect cues.map(cue => cue.volume) == [1.0, 1.0, 1.0, 1.0, 0.0, 0.0, 0.0, 0.0]

  // A note lasts until its copy's next one, however much the ticks speed up meanwhile.
  var beats = 0.0
  for _ in 0..3 * zoom {
    beats += playhead.beats(1)
    playhead.advance()
  }

  expect cues[5].instrument == :harp and cues[5].beats.is_near(beats, 0.000001)
}
