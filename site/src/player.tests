import test_tabs { css, open_tab, wait }
import ./page_helpers { click_cell, melody, pin_four_notes }
import ./speaker_helpers { FakeSpeaker, hushed, pitches, played, tones }

with test_tabs, Speaker = FakeSpeaker {}

test "three copies play the same tune in time with each other, and keep its rests" {
  tab = open_tab("/")
  tab.type("Tempo", "600")
  tab.click("Play")
  wait(15s)
  beginning = tones(:chimes)[0].start
  for (instrument, seconds) in [
    (Instrument.chimes, 0.1),
    (Instrument.harp, 0.3),
    (Instrument.bass, 0.9),
  ] {
    expect pitches(instrument)[..15] == [0, 4, 7, 4, 12, 9, 7, 9, 16, 4, 4, 12, 9, 9, 0]
    for index, step in [0, 1, 2, 3, 4, 5, 6, 7, 8, 9, 11, 12, 13, 15, 16] {
      tone = tones(instrument)[index]
      expect tone.start.is_near(beginning + F64(step) * seconds, 0.0001)
      expect tone.seconds.is_near(seconds, 0.0001)
    }
  }
}

test "with two zooms, all four copies are heard, however the second zoom came" {
  openings: List<(Text, List<Text>)> = [
    ("3x5-13035303", ["Play"]),
    ("5-13035303", ["Also every 3rd note", "Play"]),
    ("3-13035808", ["Also every 5th note", "Merge, changing 2 notes", "Play"]),
  ]
  (code, clicks) = openings[each(0..openings.size)]
  tab = open_tab("/?tune={code}.major.600")
  for button in clicks { tab.click(button) }
  wait(12s)
  notes = [(0, 0), (4, 1), (4, 3), (7, 4), (4, 5), (4, 7)]
  for (instrument, pace) in [
    (Instrument.chimes, 1),
    (Instrument.harp, 3),
    (Instrument.reed, 5),
    (Instrument.bass, 15),
  ] {
    expect played(instrument, 8 * pace) == notes.map(((pitch, step)) => (pitch, step * pace, pace))
  }
}

test "the second zoom's copy can be heard alone, and stops when that zoom is turned off" {
  tab = open_tab("/?tune=3x5-1353.major.600")
  for voice in ["Chimes full speed", "Harp 1/3 speed", "Bass 1/15 speed"] { tab.click(voice) }
  expect tab.is_checked("Reed 1/5 speed") and not tab.is_checked("Harp 1/3 speed")
  tab.click("Play")
  wait(1800ms)
  tab.click("Off")
  wait(2s)
  expect pitches(:reed) == [0, 4, 7, 4] and Speaker.play.calls.size == 4
}

test "Stop silences everything, and Play starts again from the top" {
  tab = open_tab("/")
  tab.click("Play")
  wait(500ms)
  tab.click("Stop")
  wait(3s)
  expect pitches(:chimes) == [0, 4, 7] and hushed() == Instrument.all
  tab.click("Play")
  wait(300ms)
  expect pitches(:chimes) == [0, 4, 7, 0, 4]
}

test "a slow copy can be heard alone, in the chosen scale" {
  tab = open_tab("/")
  tab.click("Chimes full speed")
  tab.click("Bass 1/9 speed")
  tab.type("Scale", "Minor")
  tab.click("Play")
  wait(1500ms)
  expect pitches(:harp) == [0, 3, 5] and Speaker.play.calls.size == 3
}

// The scales as a musician knows them: by their notes, and by the semitones from each to the next.
const known_scales: List<(Text, Text, List<Int>)> = [
  ("Pentatonic", "C D E G A C′ D′ E′", [2, 2, 3, 2, 3, 2, 2]),
  ("Major", "C D E F G A B C′", [2, 2, 1, 2, 2, 2, 1]),
  ("Minor", "C D E♭ F G A♭ B♭ C′", [2, 1, 2, 2, 1, 2, 2]),
  ("Dorian", "C D E♭ F G A B♭ C′", [2, 1, 2, 2, 2, 1, 2]),
  ("Hirajōshi", "C D E♭ G A♭ C′ D′ E♭′", [2, 1, 4, 1, 4, 2, 1]),
  ("Hijaz", "C D♭ E F G A♭ B♭ C′", [1, 3, 1, 2, 1, 2, 2]),
]

test "every scale on offer has the right names, and sounds the right intervals" {
  (title, names, intervals) = known_scales[each(0..known_scales.size)]
  tab = open_tab("/?tune=9-12345678.major.600")
  expect tab.count(css("option")) == known_scales.size
  tab.type("Scale", title)
  expect melody(tab) == names
  tab.click("Play")
  wait(1s)
  sounded = pitches(:chimes)
  expect sounded[0] == 0
  expect List.filled_by(7, step => sounded[step + 1] - sounded[step]) == intervals
}

test "muting a copy cuts off the long note that it's holding, and it can join in again" {
  tab = open_tab("/")
  tab.click("Play")
  tab.click("Bass 1/9 speed")
  wait(3s)
  expect hushed() == [:bass] and pitches(:bass) == [0]
  tab.click("Bass 1/9 speed")
  wait(1s)
  expect pitches(:bass) == [0, 7]
}

test "a note is sounded as it's written, or else when the loop reaches it" {
  tab = open_tab("/")
  click_cell(tab, 0, 2)
  expect pitches(:harp) == [2]
  tab.click("Play")
  click_cell(tab, 2, 8)
  wait(500ms)
  expect pitches(:chimes) == [2, 4, 16, 4] and pitches(:harp) == [2, 2, 4]
}

test "a note that a pin refuses isn't sounded, and the pinned one is" {
  tab = open_tab("/")
  pin_four_notes(tab)
  for row in [5, 2] { click_cell(tab, 3, row) }
  expect pitches(:harp) == [2]
}
