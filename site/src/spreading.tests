// Spreading a tune out, which takes in several parts of the page.
import test_tabs { BrowserTab, css, open_tab, role, wait }
import ./page_helpers {
  click_cell, first_melody, grid_notes, hide_six_notes, line, look_for, marks, melody, outlines,
  pin_four_notes, pinned_melody, steps_changed_from, use_offer, zooms,
}

with test_tabs

const spread_melody = "C – E – G – E – C′ – A – G – A – E′ – E – – – E – C′ – A – – – A –"
const no_room = "A loop of more than 32 steps has no room to double."

fn summary(tab: BrowserTab) -> Text { tab.texts(css("#summary")).join("") }

test "Spread out makes gaps that can be written in, and keeps the zoom, scale and tempo" {
  tab = open_tab("/")
  tab.click("Spread out")
  expect melody(tab) == spread_melody and summary(tab) == "32 steps in 9 families"
  expect zooms(tab) == ["3rd", "Off"] and line(tab) == "" and tab.count(css(".toast")) == 0
  expect tab.value("Scale") == "pentatonic" and tab.value("Tempo") == "280"
  before = grid_notes(tab)
  click_cell(tab, 1, 2)
  changed = steps_changed_from(before, tab)
  expect changed == [1, 3, 9, 11, 17, 19, 25, 27]
    and changed.all(step => grid_notes(tab)[step] == "D")
  for _ in 0..2 { tab.click("Undo") }
  expect melody(tab) == first_melody and tab.is_disabled("Undo")
  tab.click("Redo")
  expect melody(tab) == spread_melody
}

test "a tune with two zooms is spread out with no review, until there's no room" {
  tab = open_tab("/")
  for button in ["Album", "Alberti bass 8 steps, every 3rd and every 5th note"] {
    tab.click(button)
  }

  for (gap, expected) in [
    (1, "16 steps in 5 families"),
    (3, "32 steps in 6 families"),
    (7, "64 steps in 7 families"),
  ] {
    tab.click("Spread out")
    expect melody(tab)
      == "C G E G C G E G".words().list().map(name => name + " –".repeat(gap)).join(" ")
    expect summary(tab) == expected and zooms(tab) == ["3rd", "5th"]
    expect not tab.is_visible(role(:dialog)) and not tab.is_visible(no_room)
  }

  longest = melody(tab)
  tab.click("Spread out")
  expect melody(tab) == longest and tab.is_visible(no_room)
  for _ in 0..3 { tab.click("Undo") }
  expect melody(tab) == "C G E G C G E G"
}

test "the pins move with their notes even with no family free, and the gaps are free" {
  spread = "E – G – A – G – D – A – A – C – C – G – D – C – D –"
  tab = open_tab("/")
  look_for(tab, "C D E G A")
  use_offer(tab, "13 steps, from step 11, 0 families free")
  tab.click("Spread out")
  expect melody(tab) == spread and marks(tab) == "0 2 4 22 24" and tab.count(css(".toast")) == 0
  before = grid_notes(tab)
  click_cell(tab, 6, 1)
  expect melody(tab) == spread
  expect tab.is_visible("That family is pinned by step 2. Unpin to change it.")
  tab.click("Surprise me")
  changed = steps_changed_from(before, tab)
  expect not changed.is_empty() and changed.all(step => step % 2 == 1)
  tab.reload()
  tab.click("Clear")
  expect melody(tab) == spread and marks(tab) == "0 2 4 22 24"
}

test "a regrouped tune is spread out as it's showing, and Undo still knows the one behind it" {
  tab = open_tab("/")
  pin_four_notes(tab)
  tab.type("Length", "8")
  tab.click("Spread out")
  expect melody(tab) == "– – D – C – D – E – G – C – G –"
  expect marks(tab) == "4 6 8 10" and line(tab) == ""
  tab.click("Undo")
  expect melody(tab) == "– D C D E G C G" and marks(tab) == "2 3 4 5"
  expect line(tab).starts_with("Regrouped from your tune of 16 steps.")
  tab.click("Back to my tune")
  expect melody(tab) == pinned_melody
}

test "spreading out drops a broken phrase's pins, until Undo" {
  tab = open_tab("/")
  pin_four_notes(tab)
  tab.type("Length", "10")
  tab.click("Spread out")
  expect melody(tab) == "– – D – C – D – C – G – C – D – C – D –"
  expect marks(tab) == "" and tab.is_disabled("Unpin") and line(tab) == ""
  tab.click("Undo")
  tab.type("Length", "16")
  expect marks(tab) == "2 3 4 5"
}

test "one Undo brings back hidden notes too, with or without a reload" {
  tab = open_tab("/")
  hide_six_notes(tab)
  showing = melody(tab)
  tab.click("Spread out")
  if each(false, true) { tab.reload() }
  expect melody(tab) == showing.replace(" ", " – ") + " –" and outlines(tab) == ""
  tab.click("Undo")
  expect melody(tab) == showing and outlines(tab) == "5A 7A 10– 13A 14– 15A"
}

test "a loop of 33 steps has no room, and stays regrouped" {
  tab = open_tab("/")
  tab.type("Length", "33")
  showing = melody(tab)
  tab.click("Spread out")
  expect melody(tab) == showing and tab.is_visible(no_room)
  expect line(tab).starts_with("Regrouped from your tune of 16 steps.")
  tab.click("Back to my tune")
  expect melody(tab) == first_melody
}

test "with an even zoom it says why it can't, and saves nothing" {
  tab = open_tab("/?tune={each("2-155658635683633", "3x4-12222")}.major.280")
  showing = melody(tab)
  tab.click("Spread out")
  expect melody(tab) == showing and tab.stored_keys(:local).is_empty()
  expect tab.is_visible(
    "With an even zoom, rests in the gaps would stop the tune from containing itself. Spread out needs odd zooms."
  )
  tab.click("Undo")
  expect melody(tab) == first_melody
}

test "a tune that's spread out plays on, and its link opens the same steps" {
  tab = open_tab("/")
  for button in ["Album", "Hill tram 24 steps, every 5th note", "Play"] { tab.click(button) }
  wait(1s)
  tab.click("Spread out")
  wait(1s)
  expect tab.is_visible("Stop") and grid_notes(tab).size == 48
  expect melody(tab).starts_with("C – E – G – A – D – E – G – – – G – ")
  tab.click("Copy a link")
  link = tab.copied() else panic("nothing was copied")
  (_, some(query)) = link.cut('?') else panic("the link has no tune")
  expect melody(open_tab("/?{query}", browser: "friend")) == melody(tab)
}

test "the keyboard reaches Spread out after Clear, and keeps its place there" {
  tab = open_tab("/")
  tab.press_in("Clear", "tab")
  tab.press(each("enter", "space"))
  expect melody(tab) == spread_melody and tab.is_focused("Spread out")
}
