import test_tabs { BrowserTab, css, open_tab, wait }
import ./speaker { Tone }
import ./page_helpers { click_cell, first_melody, look_for, melody, pin_four_notes, zooms }

data FakeSpeaker {}

FakeSpeaker is Speaker {
  fn warm_up(self) -> Speaker.warm_up { :ready }
  fn play(self, _tone: Tone) {}
  fn hush(self, _instrument: Instrument) {}
}

with test_tabs, Speaker = FakeSpeaker {}

fn tones(instrument: Instrument) -> List<Tone> {
  Speaker.play.calls.map(call => call.args.tone).filter(tone => tone.instrument == instrument)
}

fn pitches(instrument: Instrument) -> List<Int> { tones(instrument).map(tone => tone.semitones) }

fn hushed() -> List<Instrument> { Speaker.hush.calls.map(call => call.args.instrument) }

test "three copies play the same tune in time with each other, and keep its rests" {
  tab = open_tab("/")
  tab.type("Tempo", "600")
  tab.click("Play")
  wait(15s)
  beginning = tones(:chimes)[0].start
  for (instrument, seconds) in [
    (Instrument.chimes, 0.1),
    (Instrument.harp, 0.3),
    (Instrument.bass, 0.9),
  ] {
    expect pitches(instrument)[..15] == [0, 4, 7, 4, 12, 9, 7, 9, 16, 4, 4, 12, 9, 9, 0]
    for index, step in [0, 1, 2, 3, 4, 5, 6, 7, 8, 9, 11, 12, 13, 15, 16] {
      tone = tones(instrument)[index]
      expect tone.start.is_near(beginning + F64(step) * seconds, 0.0001)
      expect tone.seconds.is_near(seconds, 0.0001)
    }
  }
}

// An instrument's tones in its first `ticks`, each as its pitch, its first tick and its length. At
// a tempo of 600, a tick is a tenth of a second.
fn played(instrument: Instrument, ticks: Int) -> List<(Int, Int, Int)> {
  beginning = tones(:chimes)[0].start
  tones(instrument)
    .filter(tone => tone.volume == 1.0)
    .map(tone => (tone.semitones, in_ticks(tone.start - beginning), in_ticks(tone.seconds)))
    .filter(((_, start, _)) => start < ticks)
}

fn in_ticks(seconds: F64) -> Int {
  ticks = (seconds * 10.0).round()
  expect ticks.is_near(seconds * 10.0, 0.001)
  ticks.to_int_clamped()
}

test "with two zooms, all four copies are heard, however the second zoom came" {
  openings: List<(Text, List<Text>)> = [
    ("3x5-13035303", ["Play"]),
    ("5-13035303", ["Also every 3rd note", "Play"]),
    ("3-13035808", ["Also every 5th note", "Merge, changing 2 notes", "Play"]),
  ]
  (code, clicks) = openings[each(0..openings.size)]
  tab = open_tab("/?tune={code}.major.600")
  for button in clicks { tab.click(button) }
  wait(12s)
  notes = [(0, 0), (4, 1), (4, 3), (7, 4), (4, 5), (4, 7)]
  for (instrument, pace) in [
    (Instrument.chimes, 1),
    (Instrument.harp, 3),
    (Instrument.reed, 5),
    (Instrument.bass, 15),
  ] {
    expect played(instrument, 8 * pace) == notes.map(((pitch, step)) => (pitch, step * pace, pace))
  }
}

test "the second zoom's copy can be heard alone, and stops when that zoom is turned off" {
  tab = open_tab("/?tune=3x5-1353.major.600")
  for voice in ["Chimes full speed", "Harp 1/3 speed", "Bass 1/15 speed"] { tab.click(voice) }
  expect tab.is_checked("Reed 1/5 speed") and not tab.is_checked("Harp 1/3 speed")
  tab.click("Play")
  wait(1800ms)
  tab.click("Off")
  wait(2s)
  expect pitches(:reed) == [0, 4, 7, 4] and Speaker.play.calls.size == 4
}

test "Stop silences everything, and Play starts again from the top" {
  tab = open_tab("/")
  tab.click("Play")
  wait(500ms)
  tab.click("Stop")
  wait(3s)
  expect pitches(:chimes) == [0, 4, 7] and hushed() == Instrument.all
  tab.click("Play")
  wait(300ms)
  expect pitches(:chimes) == [0, 4, 7, 0, 4]
}

test "a slow copy can be heard alone, in the chosen scale" {
  tab = open_tab("/")
  tab.click("Chimes full speed")
  tab.click("Bass 1/9 speed")
  tab.type("Scale", "Minor")
  tab.click("Play")
  wait(1500ms)
  expect pitches(:harp) == [0, 3, 5] and Speaker.play.calls.size == 3
}

// The scales as a musician knows them: by their notes, and by the semitones from each to the next.
const known_scales: List<(Text, Text, List<Int>)> = [
  ("Pentatonic", "C D E G A C′ D′ E′", [2, 2, 3, 2, 3, 2, 2]),
  ("Major", "C D E F G A B C′", [2, 2, 1, 2, 2, 2, 1]),
  ("Minor", "C D E♭ F G A♭ B♭ C′", [2, 1, 2, 2, 1, 2, 2]),
  ("Dorian", "C D E♭ F G A B♭ C′", [2, 1, 2, 2, 2, 1, 2]),
  ("Hirajōshi", "C D E♭ G A♭ C′ D′ E♭′", [2, 1, 4, 1, 4, 2, 1]),
  ("Hijaz", "C D♭ E F G A♭ B♭ C′", [1, 3, 1, 2, 1, 2, 2]),
]

test "every scale on offer has the right names, and sounds the right intervals" {
  (title, names, intervals) = known_scales[each(0..known_scales.size)]
  tab = open_tab("/?tune=9-12345678.major.600")
  expect tab.count(css("option")) == known_scales.size
  tab.type("Scale", title)
  expect melody(tab) == names
  tab.click("Play")
  wait(1s)
  sounded = pitches(:chimes)
  expect sounded[0] == 0
  expect List.filled_by(7, step => sounded[step + 1] - sounded[step]) == intervals
}

test "muting a copy cuts off the long note that it's holding, and it can join in again" {
  tab = open_tab("/")
  tab.click("Play")
  tab.click("Bass 1/9 speed")
  wait(3s)
  expect hushed() == [:bass] and pitches(:bass) == [0]
  tab.click("Bass 1/9 speed")
  wait(1s)
  expect pitches(:bass) == [0, 7]
}

test "a note is sounded as it's written, or else when the loop reaches it" {
  tab = open_tab("/")
  click_cell(tab, 0, 2)
  expect pitches(:harp) == [2]
  tab.click("Play")
  click_cell(tab, 2, 8)
  wait(500ms)
  expect pitches(:chimes) == [2, 4, 16, 4] and pitches(:harp) == [2, 2, 4]
}

test "a note that a pin refuses isn't sounded, and the pinned one is" {
  tab = open_tab("/")
  pin_four_notes(tab)
  for row in [5, 2] { click_cell(tab, 3, row) }
  expect pitches(:harp) == [2]
}

test "the loop can be shortened while it plays a late step" {
  tab = open_tab("/")
  tab.click("Play")
  wait(2900ms)
  tab.type("Length", "4")
  wait(850ms)
  expect pitches(:chimes)[13..] == [7, 4, 0, 4]
}

test "a tune that's spread out while it plays goes on in time, with its new rests" {
  tab = open_tab("/?tune=3-1232.major.600")
  tab.click("Play")
  wait(350ms)  // Ticks 0 to 3 have been scheduled.
  tab.click("Spread out")
  wait(1s)
  expect played(:chimes, 12).map(((pitch, tick, _)) => (pitch, tick))
    == [(0, 0), (2, 1), (4, 2), (2, 3), (4, 4), (2, 6), (0, 8), (2, 10)]
  expect hushed().is_empty()
}

// Between them, these use every control that can change the notes, and most that can't.
const tours: List<List<Text>> = [
  ["cell", "5", "Surprise me", "s", "Undo", "Redo", "Spread out", "Tempo", "Undo", "Redo"],
  ["Length", "Back to my tune", "8 steps, 5 families, starred", "Every 5th note", "Scale"],
  ["Also every 5th note", "Cancel", "Also every 9th note", "Off", "Chimes full speed"],
  ["Also every 5th note", "A from steps 5, 7, 13 and 15", "Merge, changing 6 notes"],
  [
    "Start from a phrase",
    "Your phrase",
    "16 steps, from step 2, 3 families free",
    "Use it",
    "Unpin",
  ],
  ["Album", "Moss garden 15 steps, every 2nd note", "Copy a link", "Step through", "cell"],
  ["Start from a phrase", "Your phrase", "Use it", "Surprise me", "Clear"],
]

fn use_control(tab: BrowserTab, control: Str) {
  match control {
    "cell" => click_cell(tab, 1, 2)
    "5" | "s" => tab.press(control)
    "Tempo" => tab.type(control, "400")
    "Length" => tab.type(control, "8")
    "Scale" => tab.type(control, "Minor")
    "Your phrase" => tab.type(control, "C D E G")
    else => tab.click(control)
  }
}

// The notes of the tune, of its copies, and of a merge that's under review.
fn notes_shown(tab: BrowserTab) -> List<Text> {
  zooms(tab) + [melody(tab)] + tab.texts(css("dialog.review label:has(:checked)"))
}

// The seconds from now until each tone that the speaker has been given.
fn waits() -> List<F64> {
  Speaker.play.calls.map(call => call.args.tone.start - page_seconds())
}

test "whatever changes the notes leaves nothing to do for 0.7 s, and nothing else delays a control" {
  tab = open_tab("/")
  tab.set_frame_rate(4)
  tab.click("Play")
  wait(1s)
  for control in tours[each(0..tours.size)] {
    before = notes_shown(tab)
    use_control(tab, control)
    (given, now) = (waits(), page_seconds())
    is_changed = notes_shown(tab) != before
    expect given.all(seconds => seconds <= if is_changed { 1.0 } else { 0.151 })
    wait(1s)
    expect waits().all(seconds => seconds <= 0.151)
    wait(1s)
    next = Speaker.play.calls[given.size].args.tone
    if is_changed { expect next.start - now > 0.7 }
  }
}

test "a merge can be heard before it's accepted" {
  tab = open_tab("/")
  tab.click("Also every 5th note")
  tab.click("A from steps 5, 7, 13 and 15")
  tab.click("Hear the result")
  wait(1200ms)
  expect pitches(:chimes) == [0, 9, 7, 9, 12, 9] and pitches(:reed) == [0, 9]
}

test "while a merge is heard, no balloon names the note that it has replaced" {
  tab = open_tab("/")
  for button in ["Also every 5th note", "A from steps 5, 7, 13 and 15", "Hear the result"] {
    tab.click(button)
  }

  wait(400ms)  // This is during tick 1, whose E has become an A.
  expect pitches(:chimes) == [0, 9] and not tab.texts(css(".balloon")).has("E")
}

test "a balloon names the note that its copy is sounding, however the tune came to be played" {
  routes: List<List<Text>> = [
    ["Play"],
    ["Also every 9th note", "Harp 1/3 speed", "Play"],
    ["Also every 5th note", "Cancel", "Play"],
    ["Also every 5th note", "Merge, changing 2 notes", "Play"],
    ["Also every 5th note", "Hear the result"],
    ["Also every 9th note", "Every 5th note", "Hear the result"],
  ]
  tab = open_tab("/?tune=3-12324535.major.100")
  for button in routes[each(0..routes.size)] { tab.click(button) }
  letters = "C - D - E F - G".words().list()
  wait(400ms)
  for _ in 0..8 {
    expect tab.count(css(".balloon")) > 0 or tab.is_visible("Stop listening")
    for pace in [1, 3, 5, 9, 15, 27] {
      sounding = Speaker.play.calls.last_where(
        call => call.args.tone.seconds.is_near(0.6 * F64(pace), 0.001)
      )
      for name in tab.texts(css("[data-pace='{pace}'] > .balloon")) {
        expect sounding is some(call) and name == letters[call.args.tone.semitones]
      }
    }

    wait(600ms)
  }
}

test "once a merge is canceled, it's the old tune that plays on" {
  tab = open_tab("/")
  tab.click("Also every 5th note")
  tab.click("A from steps 5, 7, 13 and 15")
  tab.click("Hear the result")
  wait(500ms)
  tab.click("Cancel")
  wait(700ms)
  expect pitches(:chimes) == [0, 9, 7, 4, 12, 9, 7] and pitches(:reed) == [0]
}

test "an offer can be heard, and closing the finder leaves the tune as it was" {
  tab = open_tab("/")
  look_for(tab, "C D E G")
  tab.click("Hear it")
  wait(1200ms)
  expect pitches(:chimes) == [2, 0, 2, 4, 7] and tab.count(css(".balloon")) == 0
  tab.click("Close")
  wait(1s)
  expect pitches(:chimes).size == 5 and tab.stored_keys(:local).is_empty()
  expect melody(tab) == first_melody and tab.is_disabled("Undo")
  tab.click("Play")
  wait(500ms)
  expect pitches(:chimes)[5..] == [0, 4, 7]
}

test "an offer is heard with its own zoom's copies, at the piece's tempo" {
  tab = open_tab("/?tune=3-1232.pentatonic.600")
  look_for(tab, "C ? E G")
  tab.click(css("#zoom-counts label", showing: "5th"))
  tab.click("8 steps, from step 0, 3 families free")
  tab.click("Hear it")
  wait(4s)
  expect played(:harp, 40) == [(0, 0, 5), (4, 10, 5), (7, 15, 5), (7, 35, 5)]
}

test "choosing another offer plays that from the top, until there's none or it's stopped" {
  tab = open_tab("/")
  look_for(tab, "C D E G")
  tab.click("Hear it")
  wait(500ms)
  tab.click("13 steps, from step 11, 1 family free")
  wait(900ms)
  ending = each("Stop listening", "Use it", "Your phrase")
  if ending == "Your phrase" { tab.type(ending, "C") } else { tab.click(ending) }
  wait(1s)
  expect pitches(:chimes) == [2, 0, 4, 7, 7, 2]
}

test "the tune plays on behind the finder, and an offer takes over without falling" {
  tab = open_tab("/")
  tab.set_frame_rate(4)
  tab.click("Keep falling")
  look_for(tab, "C D E G")
  tab.click("Close")
  expect tab.is_visible("Stop")
  tab.click("Start from a phrase")
  wait(500ms)
  earlier = tones(:chimes).size
  tab.click("Hear it")
  wait(1200ms)
  expect pitches(:chimes)[earlier..] == [2, 0, 2, 4, 7]
  expect tones(:chimes)[earlier..].all(tone => tone.volume == 1.0)
}

fn front_sky(tab: BrowserTab) -> Int? {
  [0, 1, 2, 3].first_where(sky => tab.count(css(".camera > .sky-{sky}")) == 1)
}

test "stepping through brings the next card to the front, and the same tune at the same speed" {
  tab = open_tab("/")
  tab.type("Tempo", "300")
  tab.double_click("Step through")
  wait(2s)
  expect tab.attribute(css(".camera"), "transform") is not none and front_sky(tab) == 0
  wait(10s)
  expect tab.attribute(css(".camera"), "transform") is none and front_sky(tab) == 1

  // Only the first note of the dive was at full volume, and it landed on step 12.
  landed = tones(:chimes).filter(tone => tone.volume == 1.0)[1..]
  expect landed[..7].map(tone => tone.semitones) == [12, 9, 9, 0, 4, 7, 4]
  expect landed.all(tone => tone.seconds == 0.2)
}

test "in a dive the front card's copy fades out as the next card's fades in" {
  tab = open_tab("/?tune=3-1232.major.600")
  tab.set_frame_rate(4)
  tab.click("Step through")
  wait(3s)

  // The dive takes 36 ticks, and has doubled the speed by tick 18, when both cards begin a note.
  (front, behind) = (tones(:chimes)[24], tones(:chimes)[25])
  expect front.start == behind.start
  expect front.volume.is_near(0.37, 0.01) and behind.volume.is_near(0.63, 0.01)
}

test "in a dive the camera moves between notes too" {
  tab = open_tab("/?tune=3-1232.major.100")
  tab.click("Step through")
  var views = Set<Text?>()
  for _ in 0..3 {
    wait(200ms)  // The first note lasts 600 ms.
    views.add(tab.attribute(css(".camera"), "transform"))
  }

  expect views.size == 3
}

test "a dive that's interrupted by Stop or a new zoom leaves the front card in place" {
  tab = open_tab("/")
  tab.click("Step through")
  wait(2s)
  tab.click(each("Stop", "Every 5th note"))
  wait(5s)
  expect tab.attribute(css(".camera"), "transform") is none and front_sky(tab) == 0
}

test "it keeps falling until that's switched off" {
  tab = open_tab("/")
  tab.set_frame_rate(4)
  tab.click("Keep falling")
  wait(10s)
  expect front_sky(tab) == 2
  tab.click("Keep falling")
  wait(10s)
  expect front_sky(tab) == 3
}

test "with two holes, a click goes through the one that was clicked" {
  set_time_limit(120s)
  tab = open_tab("/")
  tab.set_frame_rate(4)
  tab.click("Also every 5th note")
  tab.click("Merge, changing 6 notes")
  tab.click(css("[data-pace='5'] > .greeting"))
  wait(5200ms)
  frame = tab.bounding_box(css(".postcards"))
  card = tab.bounding_box(css("[data-pace='5'] > .paper"))
  expect card.x.is_near(frame.x, 50.0) and card.width.is_near(frame.width, 60.0)
}

test "with two holes, falling takes each in turn" {
  tab = open_tab("/?tune=3x5-1535.major.600")
  tab.set_frame_rate(4)
  tab.click("Keep falling")

  // A tick takes 100 ms, and by the end of a dive that has been divided by its zoom.
  for zoom in [3.0, 5.0] {
    wait(2400ms)
    shortest = tones(:chimes).map(tone => tone.seconds).min() else 0.0
    expect shortest.is_near(0.1 / zoom, 0.001)
  }
}

test "Stop leaves the card that falling has reached in front, and Play falls on from there" {
  tab = open_tab("/")
  tab.set_frame_rate(4)
  tab.click("Keep falling")
  wait(7s)
  tab.click("Stop")
  expect front_sky(tab) == 1 and tab.attribute(css(".camera"), "transform") is none
  expect tab.is_checked("Keep falling")
  tab.click("Play")
  wait(7s)
  expect front_sky(tab) == 2
}

test "an unticked instrument stays silent in an offer and in a merge, whatever its speed there" {
  tab = open_tab("/")
  tab.click("Harp 1/3 speed")
  look_for(tab, "C D E G")
  for button in ["5th 33 lengths", "Hear it"] { tab.click(button) }
  wait(6s)
  expect Instrument.all.filter(instrument => not tones(instrument).is_empty()) == [:chimes, :bass]
  for button in ["Close", "Also every 5th note", "Hear the result"] { tab.click(button) }
  wait(1s)
  expect not tones(:reed).is_empty() and tones(:harp).is_empty()
}
