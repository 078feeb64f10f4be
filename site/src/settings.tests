import test_tabs { css, open_tab, role }
import ./page_helpers { alberti_link, click_cell, first_melody, hide_six_notes, melody }

with test_tabs

test "a new length or zoom regroups the steps, and carries the melody over" {
  tab = open_tab("/")
  expect tab.texts(css("#summary")) == ["16 steps in 7 families"]
  tab.type("Length", "8")
  expect tab.texts(css("#summary")) == ["8 steps in 5 families"]
  expect melody(tab) == "C E G E C′ A G A"
  tab.click("Every 7th note")
  expect melody(tab) == "C E G E C′ E G E"
  expect tab.texts(css(".zoomed small")).join(" ") == "0 7 6 5 4 3 2 1"
}

test "passing through a length with one family doesn't lose the melody" {
  tab = open_tab("/")
  tab.type("Length", "9")
  expect melody(tab) == "C C C C C C C C C"
  expect tab.has_text(css("#family"), "All 9 steps are one family.")
  tab.type("Length", "16")
  expect melody(tab) == first_melody
}

test "an Undo or a look at a second zoom, partway through a slide, doesn't lose the melody" {
  tab = open_tab("/")
  tab.type("Length", "9")
  for button in each(["Undo", "Redo"], ["Also every 5th note", "Off"]) { tab.click(button) }
  tab.type("Length", "16")
  expect melody(tab) == first_melody
}

test "Off brings back the notes that a second zoom hid during a slide" {
  tab = open_tab("/")
  hide_six_notes(tab)
  expect melody(tab) == "C E G E C′ E G E E′ E G E C′ E G E" and not tab.is_visible(role(:dialog))
  tab.click("Off")
  expect melody(tab) == first_melody
}

test "dropping or changing a second zoom at another length doesn't lose the melody" {
  tab = open_tab(alberti_link)
  tab.type("Length", "10")
  expect melody(tab) == "C G C G C G C G C G"
  tab.click(each("Off", "Also every 7th note"))
  expect not tab.is_visible(role(:dialog))
  at_ten = melody(tab)
  tab.type("Length", "8")
  expect melody(tab) == "C G E G C G E G" and at_ten == "C G E G E G E G E G"
}

test "a slide through several lengths is undone at once, and keeps the edit before it" {
  tab = open_tab("/")
  click_cell(tab, 15, 1)
  edited = melody(tab)
  for length in ["12", "9", "4"] { tab.type("Length", length) }
  expect tab.texts(css("#family strong")) == ["Steps 1 and 3"]
  tab.click("Undo")
  expect melody(tab) == edited
}

test "each slider's changes are undone apart, and so is a slide that follows an Undo" {
  tab = open_tab("/")
  tab.type("Length", "8")
  for tempos in [["300", "400"], ["200", "100"]] {
    for tempo in tempos { tab.type("Tempo", tempo) }
    tab.click("Undo")
    expect tab.value("Tempo") == "280" and tab.value("Length") == "8"
  }
}

test "an edit that was undone doesn't come back with a new length" {
  tab = open_tab("/")
  click_cell(tab, 0, 8)
  tab.click("Undo")
  tab.type("Length", "4")
  expect melody(tab) == "C E G E"
}

test "another scale renames the notes" {
  tab = open_tab("/")
  tab.type("Scale", "Minor")
  expect melody(tab) == "C E♭ F E♭ A♭ G F G C′ E♭ – E♭ A♭ G – G"
}
