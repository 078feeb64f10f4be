// The example in README.md, just as it's written there.
import test_tabs { css, open_tab, wait }
import ./page_helpers { click_cell, melody }
import ./speaker { Speaker }
import ./speaker_helpers { FakeSpeaker, pitches, tones }

with test_tabs, Speaker = FakeSpeaker {}

test "a newcomer's first tune comes out as README.md says" {
  tab = open_tab("/")
  tab.type("Length", "8")
  tab.click("Clear")
  expect tab.is_visible("8 steps in 5 families")

  for (step, row) in [(0, 1), (1, 2), (2, 3), (4, 4)] { click_cell(tab, step, row) }
  expect melody(tab) == "C D E D G – E –"

  expect tab.texts(css(".zoomed small")).join(" ") == "0 3 6 1 4 7 2 5"
  expect tab.texts(css(".zoomed b")).join(" ") == melody(tab)

  written = tones(:harp).size  // Each note was sounded as it was clicked.
  for control in ["Chimes full speed", "Bass 1/9 speed", "Play"] { tab.click(control) }
  wait(5s)
  expect pitches(:harp)[written..] == [0, 2, 4, 2, 7, 4]
  expect tones(:chimes).is_empty() and tones(:bass).is_empty()
}
