import test_tabs { open_tab, wait }
import ./page_helpers { click_cell }

data FakeSpeaker {}

FakeSpeaker is Speaker {
  fn play(self, _tone: Tone) {}
  fn hush(self) {}
}

with test_tabs, Speaker = FakeSpeaker {}

fn tones(instrument: Instrument) -> List<Tone> {
  Speaker.play.calls.map(call => call.args.tone).filter(tone => tone.instrument == instrument)
}

fn pitches(instrument: Instrument) -> List<Int> { tones(instrument).map(tone => tone.semitones) }

test "three copies play the same tune in time with each other, and keep its rests" {
  tab = open_tab("/")
  tab.type("Tempo", "600")
  tab.click("Play")
  wait(15s)
  beginning = tones(:chimes)[0].start
  for (instrument, seconds) in [
    (Instrument.chimes, 0.1),
    (Instrument.harp, 0.3),
    (Instrument.bass, 0.9),
  ] {
    expect pitches(instrument)[..15] == [0, 4, 7, 4, 12, 9, 7, 9, 16, 4, 4, 12, 9, 9, 0]
    for index, step in [0, 1, 2, 3, 4, 5, 6, 7, 8, 9, 11, 12, 13, 15, 16] {
      tone = tones(instrument)[index]
      expect tone.start.is_near(beginning + F64(step) * seconds, 0.0001)
      expect tone.seconds.is_near(seconds, 0.0001)
    }
  }
}

test "Stop silences everything, and Play starts again from the top" {
  tab = open_tab("/")
  tab.click("Play")
  wait(500ms)
  tab.click("Stop")
  wait(3s)
  expect pitches(:chimes) == [0, 4, 7] and Speaker.hush.calls.size == 1
  tab.click("Play")
  wait(300ms)
  expect pitches(:chimes) == [0, 4, 7, 0, 4]
}

test "a slow copy can be heard alone, in the chosen scale" {
  tab = open_tab("/")
  tab.click("Chimes full speed")
  tab.click("Bass 1/9 speed")
  tab.type("Scale", "Minor")
  tab.click("Play")
  wait(1500ms)
  expect pitches(:harp) == [0, 3, 5] and Speaker.play.calls.size == 3
}

test "a note is sounded as it's written, or else when the loop reaches it" {
  tab = open_tab("/")
  click_cell(tab, 0, 2)
  expect pitches(:harp) == [2]
  tab.click("Play")
  click_cell(tab, 2, 8)
  wait(500ms)
  expect pitches(:chimes) == [2, 4, 16] and pitches(:harp) == [2, 2]
}

test "the loop can be shortened while it plays a late step" {
  tab = open_tab("/")
  tab.click("Play")
  wait(2900ms)
  tab.type("Length", "4")
  wait(850ms)
  expect pitches(:chimes)[13..] == [7, 4, 0, 4]
}

test "a merge can be heard before it's accepted" {
  tab = open_tab("/")
  tab.click("Also every 5th note")
  tab.click("A from steps 5, 7, 13 and 15")
  tab.click("Hear the result")
  wait(1200ms)
  expect pitches(:chimes) == [0, 9, 7, 9, 12, 9] and pitches(:reed) == [0, 9]
}
