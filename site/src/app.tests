import test_tabs { css, open_tab }
import ./page_helpers { first_melody, melody }

with test_tabs

test "the shortcuts play, invent, undo and redo" {
  tab = open_tab("/")
  tab.press(each("p", "z"))
  expect tab.is_visible("Stop")
  tab.press("s")
  surprise = melody(tab)
  tab.press("ctrl+z")
  expect melody(tab) == first_melody and surprise != first_melody
  tab.press("ctrl+shift+z")
  expect melody(tab) == surprise
}

test "holding the key for Play doesn't stop it again" {
  tab = open_tab("/")
  tab.key_down("p")
  tab.key_repeat("p")
  expect tab.is_visible("Stop")
}

test "no part of the page acts on the browser's own shortcuts" {
  control = each("Step 1", "16 steps, 7 families, starred", "Surprise me")
  tab = open_tab("/")
  before = tab.screen()
  for modifier in ["alt", "ctrl", "meta"] {
    for key in "left right up down home end pageup pagedown backspace 0 5 p s".words() {
      tab.press_in(control, "{modifier}+{key}")
      expect tab.is_focused(control) and tab.screen() == before
    }
  }
}

test "a shortcut can't change the tune behind a merge that's under review" {
  tab = open_tab("/")
  tab.click("Also every 5th note")
  tab.press("s")
  expect melody(tab) == first_melody
}

test "the key for Undo does nothing while a merge is under review" {
  tab = open_tab("/")
  tab.type("Length", "8")
  tab.click("Also every 5th note")
  tab.press("ctrl+z")
  tab.click("Merge, changing 2 notes")
  expect melody(tab) == "C E G E C′ E G E"
}

test "the longest loop fits a phone" {
  tab = open_tab("/")
  tab.resize(360, 740)
  tab.type("Length", "64")
  expect not tab.overflows_horizontally(css("html"))
  tab.click("Also every 7th note")
  expect not tab.overflows_horizontally(css("dialog"))
}

test "random use doesn't break the page" {
  set_time_limit(120s)
  tab = open_tab("/")
  tab.set_frame_rate(4)
  tab.run_random_steps(60)
}
