import test_tabs { BrowserTab, css, open_blank_tab, open_tab }
import ./page_helpers { entry_json, first_melody, many_conflicts_link, melody, open_saved }

with test_tabs

test "the opening sentence names each zoom" {
  tab = open_tab("/")
  ending = "note of this melody, and you hear the very same melody, slower."
  expect tab.texts(css("main > header p")) == ["Play every 3rd {ending}"]
  tab.click("Also every 9th note")
  expect tab.texts(css("main > header p")) == ["Play every 3rd or every 9th {ending}"]
}

test "the shortcuts play, invent, undo and redo" {
  tab = open_tab("/")
  tab.press(each("p", "z"))
  expect tab.is_visible("Stop")
  tab.press("s")
  surprise = melody(tab)
  tab.press("ctrl+z")
  expect melody(tab) == first_melody and surprise != first_melody
  tab.press("ctrl+shift+z")
  expect melody(tab) == surprise
}

test "holding the key for Play doesn't stop it again" {
  tab = open_tab("/")
  tab.key_down("p")
  tab.key_repeat("p")
  expect tab.is_visible("Stop")
}

test "holding the key for a surprise makes just one" {
  tab = open_tab("/")
  tab.key_down("s")
  surprise = melody(tab)
  tab.key_repeat("s")
  expect melody(tab) == surprise and surprise != first_melody
}

test "one Undo takes back a held letter or digit" {
  set_time_limit(120s)
  tab = open_tab("/")
  tab.focus(each("Step 1", "Play"))
  for key in "abcdefghijklmnopqrstuvwxyz0123456789".chars {
    tab.key_down("{key}")
    for _ in 0..2 { tab.key_repeat("{key}") }
    tab.key_up("{key}")
    if melody(tab) != first_melody { tab.press("ctrl+z") }
    expect melody(tab) == first_melody
  }
}

test "no part of the page acts on the browser's own shortcuts" {
  control = each("Step 1", "16 steps, 7 families, starred", "Surprise me")
  tab = open_tab("/")
  before = tab.screen()
  for modifier in ["alt", "ctrl", "meta"] {
    for key in "left right up down home end pageup pagedown backspace 0 5 p s".words() {
      tab.press_in(control, "{modifier}+{key}")
      expect tab.is_focused(control) and tab.screen() == before
    }
  }
}

test "a shortcut can't change the tune behind a merge that's under review" {
  tab = open_tab("/")
  tab.click("Also every 5th note")
  tab.press("s")
  expect melody(tab) == first_melody
}

test "the key for Undo does nothing while a merge is under review" {
  tab = open_tab("/")
  tab.type("Length", "8")
  tab.click("Also every 5th note")
  tab.press("ctrl+z")
  tab.click("Merge, changing 2 notes")
  expect melody(tab) == "C E G E C′ E G E"
}

test "the longest loop fits a phone" {
  tab = open_tab("/")
  tab.resize(360, 740)
  tab.type("Length", "64")
  expect not tab.overflows_horizontally(css("html"))
  tab.click("Also every 7th note")
  expect not tab.overflows_horizontally(css("dialog"))
}

const small_windows: List<(Int, Int)> = [(320, 560), (390, 700), (700, 500), (1024, 640)]

test "every step is in sight when the keyboard reaches it" {
  set_time_limit(120s)
  (width, height) = small_windows[each(0..small_windows.size)]
  tab = open_tab("/")
  tab.resize(width, height)
  tab.type("Length", "64")
  tab.focus("Step 0")
  names = tab.bounding_box(css("div.margin"))
  grid = tab.bounding_box(css(".scroller"))
  for key in ["right", "left"] {
    for _ in 0..64 {
      tab.press(key)
      step = tab.bounding_box(css(".step:focus"))
      expect names.x + names.width < step.x + step.width / 2.0 < grid.x + grid.width
    }
  }
}

test "every note in a conflict is in sight when the keyboard reaches it" {
  set_time_limit(120s)
  (width, height) = small_windows[each(0..small_windows.size)]
  tab = open_tab(many_conflicts_link)
  tab.resize(width, height)
  tab.press_in("Also every 3rd note", "enter")
  go_through_conflicts(tab)
}

test "the review's warnings are in sight, and hide no note that the keyboard reaches" {
  set_time_limit(120s)
  (width, height) = small_windows[each(0..small_windows.size)]
  tab = open_blank_tab()
  if each(false, true) { tab.add_touch_screen() }
  tab.resize(width, height)

  // The last step of this tune is pinned, so the shorter loop breaks its phrase.
  code = "9-1234567812234576783312387454426718585537"
  open_saved(tab, entry_json("{code}.major.280", code, pins: [39]))
  tab.type("Length", "32")
  tab.press_in("Also every 3rd note", "enter")
  expect tab.texts(css("dialog footer p", showing: "Merging will")).size == 2
  expect tab.bounding_boxes(css("dialog footer p"))
    .all(box => 0.0 <= box.y and box.y + box.height <= F64(height))
  go_through_conflicts(tab)
}

fn go_through_conflicts(tab: BrowserTab) {
  for _ in 0..tab.count(css("fieldset")) {
    for key in ["down", "tab"] {
      choice = tab.bounding_box(css("input:focus"))
      expect choice.y >= tab.bounding_box(css("dialog")).y
      expect choice.y + choice.height <= tab.bounding_box(css("dialog footer")).y
      tab.press(key)
    }
  }

  expect tab.is_focused("Hear the result")
}

test "random use doesn't break the page" {
  set_time_limit(120s)
  tab = open_tab("/")
  tab.set_frame_rate(4)
  tab.run_random_steps(60)
}
