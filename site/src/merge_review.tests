import test_tabs { BrowserTab, css, open_tab, role }
import ./page_helpers {
  click_cell, first_melody, hide_six_notes, look_for, many_conflicts_link, marks, melody,
  pin_four_notes, use_offer,
}

with test_tabs

test "a second zoom shows the conflicting notes, and changes nothing yet" {
  tab = open_tab("/")
  tab.click("Also every 5th note")
  expect tab.is_visible("2 conflicts to settle")
  expect tab.texts(css("dialog label")) == [
    "E from steps 1, 3, 9 and 11",
    "A from steps 5, 7, 13 and 15",
    "G from steps 2 and 6",
    "rest from steps 10 and 14",
  ]
  expect tab.texts(css("#before .highlighted")).join(" ") == "1 2 3 5 6 7 9 10 11 13 14 15"
  expect tab.texts(css("#after .highlighted")).join(" ") == "5 7 10 13 14 15"
  expect melody(tab) == first_melody
}

test "merging keeps the chosen notes, opens a second hole, and can be undone" {
  tab = open_tab("/")
  tab.click("Also every 5th note")
  tab.click("rest from steps 10 and 14")
  expect tab.is_checked("rest from steps 10 and 14") and not tab.is_checked("G from steps 2 and 6")
  expect tab.texts(css("#after .highlighted")).join(" ") == "2 5 6 7 13 15"
  expect tab.texts(css("#before .note-0")) == ["10", "14"]
  expect tab.texts(css("#after .note-0")) == ["2", "6", "10", "14"]
  tab.click("Merge, changing 6 notes")
  merged = "C E – E C′ E – E E′ E – E C′ E – E"
  expect melody(tab) == merged
  expect tab.texts(css(".zoomed b")).join(" ") == "{merged} {merged}"
  expect tab.texts(css(".zoomed small"))[16..].join(" ") == "0 5 10 15 4 9 14 3 8 13 2 7 12 1 6 11"
  expect tab.texts(css("#summary")) == ["16 steps in 5 families"]
  expect tab.count(css("[data-pace='3']")) == 1 and tab.count(css("[data-pace='5']")) == 1
  tab.click("Undo")
  expect melody(tab) == first_melody and tab.attribute("Off", "aria-pressed") == "true"
}

test "backing out leaves the tune alone, and forgets the choices" {
  tab = open_tab("/")
  tab.click("Also every 5th note")
  tab.click("rest from steps 10 and 14")
  if each(true, false) { tab.click("Cancel") } else { tab.press("escape") }
  expect not tab.is_visible(role(:dialog))
  expect melody(tab) == first_melody and tab.is_disabled("Undo")
  tab.click("Also every 5th note")
  expect tab.is_checked("G from steps 2 and 6")
}

test "a second zoom with no conflicts is added at once, and taking it away frees the steps" {
  tab = open_tab("/")
  click_cell(tab, 5, 3)
  click_cell(tab, 10, 4)
  agreed = melody(tab)
  tab.click("Also every 5th note")
  expect tab.texts(css("#summary")) == ["16 steps in 5 families"] and melody(tab) == agreed
  expect tab.is_disabled("Every 5th note") and tab.is_disabled("Also every 3rd note")
  tab.click("Off")
  expect tab.texts(css("#summary")) == ["16 steps in 7 families"] and melody(tab) == agreed
}

test "changing either of two zooms shows its conflicts too" {
  tab = open_tab("/")
  tab.click("Also every 9th note")
  tab.click(each("Every 5th note", "Also every 5th note"))
  expect tab.is_visible(role(:dialog)) and melody(tab) == first_melody
}

test "a conflict among eight notes offers them all, and the last can be kept" {
  tab = open_tab("/?tune=9-31024568.major.280")
  tab.click("Also every 2nd note")
  expect tab.is_visible("1 conflict to settle")
  expect tab.texts(css("dialog label b")) == ["E", "C", "rest", "D", "F", "G", "A", "C′"]
  tab.click("C′ from step 7")
  tab.click("Merge, changing 7 notes")
  expect melody(tab) == "C′ C′ C′ C′ C′ C′ C′ C′"
}

test "a click that misses the review doesn't throw away the choices" {
  tab = open_tab("/")
  tab.click("Also every 5th note")
  tab.click("rest from steps 10 and 14")
  tab.point_at(css("dialog"), -20.0, 20.0)
  tab.pointer_down()
  tab.pointer_up()
  expect tab.is_visible(role(:dialog)) and tab.is_checked("rest from steps 10 and 14")
}

test "going down a long review doesn't hide the conflict behind the buttons" {
  tab = open_tab(many_conflicts_link)
  tab.resize(1280, 600)
  tab.click("Also every 3rd note")
  for _ in 0..4 { tab.press("tab") }
  expect not tab.bounding_box(css("input:focus")).overlaps(tab.bounding_box(css("dialog footer")))
}

const warning = "Merging will unpin your phrase"

test "a review marks the pinned notes, and warns if it can't keep them all" {
  tab = open_tab("/")
  pin_four_notes(tab)
  tab.click("Also every 5th note")
  choices = tab.texts(css("dialog label"))
  expect choices == [
    "D from steps 1, 3, 9 and 11 pinned at step 3",
    "G from steps 5, 7, 13 and 15 pinned at step 5",
    "C from steps 2 and 6 pinned at step 2",
    "rest from steps 10 and 14",
  ]
  expect choices.map(choice => tab.is_checked(choice)) == [true, false, true, false]
  expect tab.texts(css("#before .skyline div:has(.pin)")) == ["2", "3", "4", "5"]
  expect tab.texts(css("#after .skyline div:has(.pin)")) == ["2", "3", "4"]
  expect tab.is_visible(warning)
  tab.click("Cancel")
  expect marks(tab) == "2 3 4 5"
  for button in ["Also every 5th note", "Merge, changing 6 notes"] { tab.click(button) }
  expect melody(tab) == "– D C D E D C D – D C D E D C D"
  expect marks(tab) == "" and tab.is_disabled("Unpin")
}

test "a conflict starts with its pinned note, and the warning follows the picks" {
  tab = open_tab("/")
  look_for(tab, "C ? E G")
  tab.click(css("#zoom-counts label", showing: "5th"))
  use_offer(tab, "8 steps, from step 0, 3 families free")
  expect melody(tab) == "C – E G – – – G" and marks(tab) == "0 2 3"
  tab.click("Also every 3rd note")
  pinned_e = "E from step 2 pinned at step 2"
  expect tab.is_checked("G from steps 3 and 7 pinned at step 3") and tab.is_checked(pinned_e)
  expect not tab.is_visible(warning)
  tab.click("rest from step 6")
  expect tab.is_visible(warning)
  tab.click(pinned_e)
  expect not tab.is_visible(warning)
  tab.click("Merge, changing 3 notes")
  expect melody(tab) == "C G E G – G E G" and marks(tab) == "0 2 3"
}

test "a broken phrase has no say in a review, and Merge drops its pins" {
  tab = open_tab("/")
  pin_four_notes(tab)
  tab.type("Length", "10")
  tab.click("Also every 5th note")
  expect tab.count(css(".pin")) == 0 and tab.is_visible(warning)
  tab.click("Merge, changing 5 notes")
  expect melody(tab) == "– D – D – D – D – D" and tab.is_disabled("Unpin")
}

const replacing = "Merging will replace your tune of 16 steps, from which this was regrouped."

// What a screen reader says of the review as it opens, after its title. All of it is on the screen.
fn warnings(tab: BrowserTab) -> List<Text> {
  ids = tab.attribute(css("dialog"), "aria-describedby") else return []
  told = ids.words().list().flat_map(id => tab.texts(css("#{id}"))).filter(text => text != "")
  expect told.size == tab.texts(css("dialog p", showing: "Merging will")).size
  told
}

test "a review says that Merge will drop the hidden notes" {
  tab = open_tab("/")
  hide_six_notes(tab)
  tab.click("Also every 2nd note")
  expect tab.is_visible("1 conflict to settle")
  expect warnings(tab) == ["{replacing} 6 notes hidden."]
  for button in ["Cancel", "Off"] { tab.click(button) }
  expect melody(tab) == first_melody
}

test "a review says that Merge will replace a longer tune, and is silent about one's own" {
  tab = open_tab("/")
  tab.click("Also every 5th note")
  expect tab.is_visible("2 conflicts to settle") and warnings(tab).is_empty()
  tab.click("Cancel")
  tab.type("Length", "8")
  tab.click("Also every 5th note")
  expect tab.is_visible("1 conflict to settle") and warnings(tab) == [replacing]
  tab.click("Merge, changing 2 notes")
  expect melody(tab) == "C E G E C′ E G E"
}

test "a review says that Merge will unpin a broken phrase, whatever is picked" {
  tab = open_tab("/")
  pin_four_notes(tab)
  tab.type("Length", "10")
  tab.click("Also every 2nd note")
  expect tab.is_visible("2 conflicts to settle") and warnings(tab) == [replacing, warning]
  for choice in tab.texts(css("dialog label")).reversed() {
    tab.click(choice)
    expect warnings(tab) == [replacing, warning]
  }

  tab.click(css("dialog .primary"))
  expect melody(tab) == "– D D D D – D D D D" and tab.is_disabled("Unpin")
  tab.click("Undo")
  tab.type("Length", "16")
  expect marks(tab) == "2 3 4 5"
}

test "a review counts a single hidden note, and its merge can leave a single family" {
  tab = open_tab("/?tune=9-12325230.major.280")
  for button in ["Every 7th note", "Also every 2nd note"] { tab.click(button) }
  expect tab.is_visible("1 conflict to settle")
  expect warnings(tab)
    == ["Merging will replace your tune of 8 steps, from which this was regrouped. 1 note hidden."]
  tab.click(css("dialog label", showing: "D from"))
  tab.click("Merge, changing 4 notes")
  expect melody(tab) == "D D D D D D D D"
  expect tab.texts(css("#family"))
    == ["All 8 steps are one family. Try another length for more freedom."]
}
