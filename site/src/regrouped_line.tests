import test_tabs { BrowserTab, css, open_blank_tab, open_tab, role }
import ./page_helpers {
  alberti_link, click_cell, first_melody, hide_six_notes, line, marks, melody, outlines,
  pin_four_notes, pinned_melody, places, tops, zooms,
}

with test_tabs

const from_16 = "Regrouped from your tune of 16 steps. Changing a note keeps this version."
const from_8 = "Regrouped from your tune of 8 steps. Changing a note keeps this version."
const broken = "Your phrase is broken here."

test "the line counts the hidden notes, and goes when Off brings them back" {
  tab = open_tab("/")
  expect line(tab) == ""
  hide_six_notes(tab)
  expect line(tab) == "{from_16} 6 notes hidden."
  tab.click("Off")
  expect melody(tab) == first_melody and line(tab) == ""
}

test "at another length there's no count or outline, and a reload keeps the line" {
  tab = open_tab(alberti_link)
  tab.type("Length", "10")
  expect line(tab) == from_8 and outlines(tab) == ""
  tab.click("Off")
  tab.reload()
  expect melody(tab) == "C G E G E G E G E G" and line(tab) == from_8
  tab.type("Length", "8")
  expect melody(tab) == "C G E G C G E G" and line(tab) == ""
}

test "a tune that's only repeated has the line too" {
  tab = open_tab(alberti_link)
  tab.type("Length", "16")
  expect melody(tab) == "C G E G ".repeat(4).trim() and line(tab) == from_8
}

test "a lone zoom can hide all but the first note" {
  tab = open_tab("/")
  tab.click("Every 2nd note")
  expect melody(tab) == "C ".repeat(16).trim() and line(tab) == "{from_16} 15 notes hidden."
  expect outlines(tab) == "1E 2G 3E 4C′ 5A 6G 7A 8E′ 9E 10– 11E 12C′ 13A 14– 15A"
}

test "the longest tune can have 63 notes hidden, and get them back" {
  tab = open_tab("/?tune=3-1{"8".repeat(63)}.major.280")
  tab.click("Every 2nd note")
  expect line(tab).ends_with(" 63 notes hidden.") and tab.count(css(".note-8.outlined")) == 63
  tab.type("Length", "4")
  tab.click("Back to my tune")
  expect melody(tab) == "C" + " C′".repeat(63)
}

test "a single hidden rest is one note" {
  tab = open_tab("/?tune=9-12325230.major.280")
  tab.click("Every 7th note")
  expect line(tab) == "{from_8} 1 note hidden." and outlines(tab) == "7–"
}

test "changing a note keeps the version that's showing, and Undo brings back the hidden notes" {
  tab = open_tab("/")
  hide_six_notes(tab)
  click_cell(tab, 0, 1)  // It's a C already, so this changes nothing.
  expect line(tab) == "{from_16} 6 notes hidden."
  click_cell(tab, 0, 4)
  kept = "G E G E C′ E G E E′ E G E C′ E G E"
  expect melody(tab) == kept and line(tab) == "" and outlines(tab) == ""
  tab.click("Off")
  expect melody(tab) == kept and line(tab) == ""
  for _ in 0..2 { tab.click("Undo") }
  expect line(tab) == "{from_16} 6 notes hidden." and outlines(tab) == "5A 7A 10– 13A 14– 15A"
  tab.click("Redo")
  expect melody(tab) == kept and line(tab) == ""
}

test "a merge is a new tune, so Off then changes no note" {
  tab = open_tab("/")
  tab.click("Also every 5th note")
  for button in ["Merge, changing 6 notes", "Off"] {
    tab.click(button)
    expect melody(tab) == "C E G E C′ E G E E′ E G E C′ E G E"
    expect line(tab) == "" and outlines(tab) == ""
  }
}

test "Clear, Surprise me, the album and a link each choose a new tune" {
  tab = open_tab("/")
  hide_six_notes(tab)
  way = each("Clear", "Surprise me", "Album", alberti_link)
  if way == alberti_link { tab.visit(way) } else { tab.click(way) }
  if way == "Album" { tab.click("Moss garden 15 steps, every 2nd note") }
  expect line(tab) == "" and outlines(tab) == ""
  tab.click("Undo")
  expect line(tab) == "{from_16} 6 notes hidden."
}

test "Back to my tune keeps the scale and tempo, and is one step for Undo" {
  tab = open_tab("/")
  tab.type("Length", "9")
  tab.click("Also every 5th note")
  tab.type("Scale", "Minor")
  tab.type("Tempo", "400")
  tab.click("Back to my tune")
  expect melody(tab) == "C E♭ F E♭ A♭ G F G C′ E♭ – E♭ A♭ G – G" and tab.value("Tempo") == "400"
  expect tab.value("Length") == "16" and zooms(tab) == ["3rd", "Off"]
  expect line(tab) == "" and not tab.is_visible("Back to my tune")
  tab.click("Undo")
  expect melody(tab) == "C C C C C C C C C" and zooms(tab) == ["3rd", "5th"]
  expect line(tab) == from_16
}

test "Back to my tune puts back a second zoom with no review, and is saved" {
  tab = open_tab(alberti_link)
  tab.click("Off")
  expect line(tab) == "" and not tab.is_visible("Back to my tune")  // Only the zooms differ.
  tab.type("Length", "10")
  tab.click("Also every 5th note")
  expect tab.is_visible(role(:dialog))
  tab.click("Cancel")
  tab.click("Back to my tune")
  expect not tab.is_visible(role(:dialog))
  tab.reload()
  expect melody(tab) == "C G E G C G E G" and zooms(tab) == ["3rd", "5th"]
}

test "the keyboard goes on to the grid after Back to my tune" {
  tab = open_tab("/")
  tab.type("Length", "9")
  tab.press_in("Back to my tune", "enter")
  expect tab.is_focused(css("#regrouped"))
  tab.press("tab")
  expect tab.is_focused("Step 1")
}

test "a length that breaks the phrase hides its marks, and Back to my tune brings them back" {
  tab = open_tab("/")
  pin_four_notes(tab)
  tab.type("Length", "8")
  expect melody(tab) == "– D C D E G C G" and marks(tab) == "2 3 4 5" and line(tab) == from_16
  tab.type("Length", "10")
  expect melody(tab) == "– D C D C G C D C D" and marks(tab) == ""
  expect line(tab) == "{from_16} {broken}"
  tab.click("Back to my tune")
  expect melody(tab) == pinned_melody and marks(tab) == "2 3 4 5"
}

test "a missing step breaks the phrase, and so does a zoom" {
  tab = open_tab("/")
  pin_four_notes(tab)
  tab.type("Length", "4")
  expect melody(tab) == "– D C D" and marks(tab) == "" and line(tab) == "{from_16} {broken}"
  tab.type("Length", "16")
  tab.click("Every 2nd note")
  expect marks(tab) == "" and line(tab) == "{from_16} 12 notes hidden. {broken}"
}

fn rewrite(tab: BrowserTab, way: Str) {
  if way.starts_with("Step") { tab.press_in(way, "1") } else { tab.click(way) }
}

test "a broken phrase protects nothing, and a new tune drops its pins until Undo" {
  tab = open_tab("/")
  pin_four_notes(tab)
  tab.type("Length", "10")
  rewrite(tab, each("Step 0", "Step 3", "Clear", "Surprise me"))
  expect marks(tab) == "" and line(tab) == "" and tab.is_disabled("Unpin")
  tab.click("Undo")
  tab.type("Length", "16")
  expect marks(tab) == "2 3 4 5"
}

test "a new tune at a length where the phrase is whole keeps its pins" {
  tab = open_tab("/")
  pin_four_notes(tab)
  tab.type("Length", "8")
  rewrite(tab, each("Step 0", "Clear", "Surprise me"))
  expect melody(tab).ends_with(" D C D E G C G") and marks(tab) == "2 3 4 5" and line(tab) == ""
}

const still_parts: List<Text> = ["Length", css(".roll"), css(".chart")]

test "the line's coming and going moves neither the slider, the grid nor the chart" {
  set_time_limit(120s)
  tab = open_blank_tab()
  if each(false, true) { tab.add_touch_screen() }
  tab.visit("/?tune=3-12324535.major.280")
  for width in [320, 360, 390, 500, 700, 1024, 1280] {
    tab.resize(width, 800)
    before = places(tab, still_parts)
    tab.type("Length", "10")
    expect line(tab) == from_8 and places(tab, still_parts) == before
    expect not tab.overflows_horizontally("Back to my tune")
    tab.type("Length", "8")
    tab.click("Every 5th note")
    expect line(tab) == "{from_8} 2 notes hidden."
    expect tops(places(tab, still_parts)) == tops(before)  // The chart has other bars.
    tab.click("Every 3rd note")
    expect line(tab) == "" and places(tab, still_parts) == before
  }
}

test "the words about a broken phrase move nothing either" {
  set_time_limit(120s)
  tab = open_tab("/")
  pin_four_notes(tab)
  for width in [320, 390, 700, 1024] {
    tab.resize(width, 800)
    before = tops(places(tab, still_parts))
    tab.click("Every 2nd note")
    expect line(tab).ends_with(broken) and tops(places(tab, still_parts)) == before
    tab.click("Every 3rd note")
  }
}
