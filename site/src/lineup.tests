import test_tabs { css, open_tab, wait }
import ./page_helpers { first_melody, look_for, melody }
import ./speaker { Speaker }
import ./speaker_helpers { FakeSpeaker, pitches, played, tones }

with test_tabs, Speaker = FakeSpeaker {}

test "a merge can be heard before it's accepted" {
  tab = open_tab("/")
  tab.click("Also every 5th note")
  tab.click("A from steps 5, 7, 13 and 15")
  tab.click("Hear the result")
  wait(1200ms)
  expect pitches(:chimes) == [0, 9, 7, 9, 12, 9] and pitches(:reed) == [0, 9]
}

test "once a merge is canceled, it's the old tune that plays on" {
  tab = open_tab("/")
  tab.click("Also every 5th note")
  tab.click("A from steps 5, 7, 13 and 15")
  tab.click("Hear the result")
  wait(500ms)
  tab.click("Cancel")
  wait(700ms)
  expect pitches(:chimes) == [0, 9, 7, 4, 12, 9, 7] and pitches(:reed) == [0]
}

test "an offer can be heard, and closing the finder leaves the tune as it was" {
  tab = open_tab("/")
  look_for(tab, "C D E G")
  tab.click("Hear it")
  wait(1200ms)
  expect pitches(:chimes) == [2, 0, 2, 4, 7] and tab.count(css(".balloon")) == 0
  tab.click("Close")
  wait(1s)
  expect pitches(:chimes).size == 5 and tab.stored_keys(:local).is_empty()
  expect melody(tab) == first_melody and tab.is_disabled("Undo")
  tab.click("Play")
  wait(500ms)
  expect pitches(:chimes)[5..] == [0, 4, 7]
}

test "an offer is heard with its own zoom's copies, at the piece's tempo" {
  tab = open_tab("/?tune=3-1232.pentatonic.600")
  look_for(tab, "C ? E G")
  tab.click(css("#zoom-counts label", showing: "5th"))
  tab.click("8 steps, from step 0, 3 families free")
  tab.click("Hear it")
  wait(4s)
  expect played(:harp, 40) == [(0, 0, 5), (4, 10, 5), (7, 15, 5), (7, 35, 5)]
}

test "choosing another offer plays that from the top, until there's none or it's stopped" {
  tab = open_tab("/")
  look_for(tab, "C D E G")
  tab.click("Hear it")
  wait(500ms)
  tab.click("13 steps, from step 11, 1 family free")
  wait(900ms)
  ending = each("Stop listening", "Use it", "Your phrase")
  if ending == "Your phrase" { tab.type(ending, "C") } else { tab.click(ending) }
  wait(1s)
  expect pitches(:chimes) == [2, 0, 4, 7, 7, 2]
}

test "the tune plays on behind the finder, and an offer takes over without falling" {
  tab = open_tab("/")
  tab.set_frame_rate(4)
  tab.click("Keep falling")
  look_for(tab, "C D E G")
  tab.click("Close")
  expect tab.is_visible("Stop")
  tab.click("Start from a phrase")
  wait(500ms)
  earlier = tones(:chimes).size
  tab.click("Hear it")
  wait(1200ms)
  expect pitches(:chimes)[earlier..] == [2, 0, 2, 4, 7]
  expect tones(:chimes)[earlier..].all(tone => tone.volume == 1.0)
}

test "an unticked instrument stays silent in an offer and in a merge, whatever its speed there" {
  tab = open_tab("/")
  tab.click("Harp 1/3 speed")
  look_for(tab, "C D E G")
  for button in ["5th 33 lengths", "Hear it"] { tab.click(button) }
  wait(6s)
  expect Instrument.all.filter(instrument => not tones(instrument).is_empty()) == [:chimes, :bass]
  for button in ["Close", "Also every 5th note", "Hear the result"] { tab.click(button) }
  wait(1s)
  expect not tones(:reed).is_empty() and tones(:harp).is_empty()
}
