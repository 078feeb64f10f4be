// Composing around a phrase, which takes in several parts of the page.
import test_tabs { BrowserTab, css, open_blank_tab, open_tab }
import ./page_helpers {
  click_cell, entry_json, first_melody, grid_notes, look_for, marks, melody, open_saved,
  pin_four_notes, pinned_melody, steps_changed_from, use_offer,
}

with test_tabs

const pinned_link = "/?tune=3-0212341402023404.pentatonic.280"

test "the phrase's steps are marked and read out, and their relatives aren't" {
  tab = open_tab("/")
  pin_four_notes(tab)
  expect melody(tab) == pinned_melody and marks(tab) == "2 3 4 5"
  expect tab.attribute("Step 3", "aria-valuetext") == "D, pinned"
  expect tab.attribute("Step 9", "aria-valuetext") == "D"
}

test "Unpin changes nothing else, and is one step for Undo" {
  tab = open_tab("/")
  pin_four_notes(tab)
  tab.type("Length", each("16", "8", "10"))
  showing = melody(tab)
  tab.click("Unpin")
  expect melody(tab) == showing and marks(tab) == "" and tab.is_disabled("Unpin")
  tab.click("Undo")
  expect melody(tab) == showing and tab.is_enabled("Unpin")
  tab.click("Redo")
  tab.reload()
  tab.type("Length", "16")
  expect melody(tab) == pinned_melody and marks(tab) == ""
}

test "Redo and a reload bring the pins back" {
  tab = open_tab("/")
  pin_four_notes(tab)
  for button in ["Undo", "Redo"] { tab.click(button) }
  expect marks(tab) == "2 3 4 5"
  tab.type("Length", "4")
  tab.reload()
  expect marks(tab) == ""
  tab.type("Length", "16")
  expect marks(tab) == "2 3 4 5"
}

test "the album, a link and another phrase each drop the pins, until Undo" {
  tab = open_tab("/")
  pin_four_notes(tab)
  way = each("album", "link", "phrase")
  match way {
    "album" => for button in ["Album", "Moss garden 15 steps, every 2nd note"] { tab.click(button) }
    "link" => tab.visit(pinned_link)
    else => {
      look_for(tab, "- D")
      use_offer(tab, "16 steps, from step 0, 5 families free")
    }
  }

  expect marks(tab) == if way == "phrase" { "0 1" } else { "" }
  expect tab.is_enabled("Unpin") == (way == "phrase")
  tab.click("Undo")
  expect marks(tab) == "2 3 4 5"
}

test "a copied link has no pins, and slowing it down doesn't wipe out one's own" {
  tab = open_tab("/")
  pin_four_notes(tab)
  tab.click("Copy a link")
  expect tab.copied()?.ends_with(pinned_link) == true
  tab.visit(pinned_link)
  tab.type("Tempo", "200")
  tab.reload()
  expect marks(tab) == ""
  tab.click("Undo")
  expect marks(tab) == "2 3 4 5"
}

test "a notebook from before there were pins opens as it did" {
  tab = open_blank_tab()
  open_saved(tab, entry_json("2-1111.minor.120", "3-1232"))
  expect melody(tab) == "C C C C" and tab.is_disabled("Unpin")
  tab.click("Back to my tune")
  expect melody(tab) == "C D E♭ D"
}

fn refusal(steps: Str) -> Text { "That family is pinned by {steps}. Unpin to change it." }

test "a pinned family refuses another note, by click or by key, until it's unpinned" {
  tab = open_tab("/")
  pin_four_notes(tab)
  click_cell(tab, 9, 2)  // It's a D already.
  expect tab.count(css(".toast")) == 0
  if each(true, false) { click_cell(tab, 9, 5) } else { tab.press_in("Step 9", "5") }
  expect melody(tab) == pinned_melody and tab.is_visible(refusal("step 3"))
  expect tab.texts(css("#family"))
    == ["Steps 1, 3, 9 and 11 are a family. Your phrase pins its note."]
  tab.click("Unpin")
  click_cell(tab, 9, 5)
  expect melody(tab) == "– A C A E G C G – A – A E G – G"
}

test "a refusal names every step that pins the family, and isn't a step for Undo" {
  tab = open_tab("/")
  look_for(tab, "C - E -")
  use_offer(tab, "8 steps, from step 0, 2 families free")
  click_cell(tab, 3, 5)
  expect tab.is_visible(refusal("steps 1 and 3"))
  tab.click("Undo")
  expect melody(tab) == first_melody
}

test "an edit, Surprise me and Clear change only free families, and keep the pins" {
  tab = open_tab("/")
  pin_four_notes(tab)
  before = grid_notes(tab)
  click_cell(tab, 10, 5)
  expect steps_changed_from(before, tab) == [10, 14] and marks(tab) == "2 3 4 5"
  for button in ["Undo", "Surprise me"] { tab.click(button) }
  changed = steps_changed_from(before, tab)
  expect not changed.is_empty() and changed.all(step => step is 0 | 8 | 10 | 14)
  tab.reload()
  tab.click("Clear")
  expect melody(tab) == pinned_melody and marks(tab) == "2 3 4 5" and tab.count(css(".toast")) == 0
}

test "with no family free, Surprise me, its key and Clear change nothing, and say why" {
  tab = open_tab("/")
  look_for(tab, "C D E G A")
  use_offer(tab, "13 steps, from step 11, 0 families free")
  way = each("Surprise me", "s", "Clear")
  if way == "s" { tab.press(way) } else { tab.click(way) }
  expect melody(tab) == "E G A G D A A C C G D C D"
  expect tab.is_visible("Every family has a pinned step. Unpin to change them.")
  tab.click("Undo")
  expect melody(tab) == first_melody
}
