import ./helpers { tune_of }

test "a dive lands on the inner copy's next step, at the old speed" (start: u16, zoom: Zoom) {
  var playhead = Playhead { tick: start }
  playhead.begin_dive(zoom)
  expect playhead.progress(0.0) == 0.0
  var last = playhead
  while playhead.dive is not none {
    last = playhead
    playhead.advance()
  }

  expect playhead == Playhead { tick: last.tick / zoom + 1, depth: 1 }
  expect last.progress(1.0).is_near(1.0, 0.000001)
  expect (last.beats(1) * F64(zoom)).is_near(1.0, 0.02)
}

test "in a dive the voices stay in unison, and each fades in as much as it fades out" {
  tune = tune_of("3-12024505")
  var playhead = Playhead { tick: 5 }
  playhead.begin_dive(3)
  while playhead.dive is not none {
    cues = playhead.cues(tune)
    expect cues.all(cue => cue.note == tune.notes[playhead.tick % 8])
    if playhead.tick % 3 == 0 {
      chimes = cues.filter(cue => cue.instrument == :chimes)
      expect chimes.sum(cue => cue.volume).is_near(1.0, 0.000001)
    }

    playhead.advance()
  }
}
