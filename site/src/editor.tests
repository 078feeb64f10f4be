import test_tabs { css, open_tab }
import ./page_helpers { click_cell, first_melody, hide_six_notes, melody, outlines }

with test_tabs

test "a click changes a step's whole family, and the zoomed row still agrees" {
  tab = open_tab("/")
  expect melody(tab) == first_melody
  expect tab.texts(css(".margin span")).join(" ") == "step E′ D′ C′ A G E D C rest"
  click_cell(tab, 9, 2)
  click_cell(tab, 4, 0)
  expect melody(tab) == "C D G D – A G A E′ D – D – A – A"
  expect tab.texts(css(".zoomed b")).join(" ") == melody(tab)
  expect tab.texts(css(".zoomed small")).join(" ") == "0 3 6 9 12 15 2 5 8 11 14 1 4 7 10 13"
}

test "pointing at a step shows its family and the links in it" {
  tab = open_tab("/")
  tab.hover("Step 7")
  expect tab.texts(css("#family strong")) == ["Steps 5, 7, 13 and 15"]
  expect tab.texts(css(".featured .step-number")) == ["5", "7", "13", "15"]
  expect tab.count(css(".links .featured")) == 4
  expect tab.count(css(".links .featured[d^='M5.5 '][d$=' 15.5 1']")) == 1
  tab.hover("Step 8")
  expect tab.has_text(css("#family"), "Step 8 is a family of one.")
  expect tab.count(css(".links .featured")) == 0
}

test "a second zoom draws its own links, and a large family is counted" {
  tab = open_tab("/?tune=3x2-12222222222.major.280")
  expect tab.texts(css("#family strong")) == ["Step 1 and 9 others"]
  expect tab.count(css(".links path")) == 20 and tab.count(css(".links .second")) == 10
  expect tab.count(css(".links .second[d^='M5.5 '][d$=' 10.5 1']")) == 1
}

test "the keyboard moves between steps and writes notes" {
  tab = open_tab("/")
  tab.press_in("Step 0", "down")
  tab.press("down")
  tab.press("left")
  expect tab.is_focused("Step 15")
  for key in ["8", "up", "9", "left", "up"] { tab.press(key) }
  expect melody(tab) == "– E G E C′ E′ G E′ E′ E C E C′ E′ C E′"
}

test "Delete writes a rest, and the browser's own shortcuts write nothing" {
  tab = open_tab("/?tune=3-1232.major.280")
  tab.press_in("Step 1", each("delete", "backspace"))
  for key in ["ctrl+5", "alt+5", "meta+5"] { tab.press(key) }
  expect melody(tab) == "C – E –"
}

test "an edit can be undone and redone, and a repeated click isn't a second edit" {
  tab = open_tab("/")
  click_cell(tab, 0, 2)
  click_cell(tab, 0, 2)
  tab.click("Undo")
  expect melody(tab) == first_melody and tab.is_disabled("Undo")
  tab.click("Redo")
  expect melody(tab).starts_with("D E G") and tab.is_disabled("Redo")
}

test "going left along a long loop doesn't hide the step behind the note names" {
  tab = open_tab("/")
  tab.resize(700, 800)
  tab.type("Length", "64")
  tab.press_in("Step 1", "end")
  for _ in 0..37 { tab.press("left") }
  expect not tab.bounding_box("Step 26").overlaps(tab.bounding_box(css("div.margin")))
}

test "the notes that a second zoom hid during a slide are outlined, and read out" {
  tab = open_tab("/")
  hide_six_notes(tab)
  expect outlines(tab) == "5A 7A 10– 13A 14– 15A"
  expect tab.count(css("#step-5 .note-5.outlined, #step-10 .note-0.outlined")) == 2
  expect tab.attribute("Step 5", "aria-valuetext") == "E, with your A hidden"
  expect tab.attribute("Step 10", "aria-valuetext") == "G, with your rest hidden"
  expect tab.attribute("Step 4", "aria-valuetext") == "C′"
  tab.click("Off")
  expect outlines(tab) == "" and tab.attribute("Step 5", "aria-valuetext") == "A"
}
