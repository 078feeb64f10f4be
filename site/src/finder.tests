import test_tabs { BrowserTab, css, open_blank_tab, open_tab, role }
import ./page_helpers {
  alberti_link, first_melody, grid_notes, look_for, marks, melody, use_offer, zooms,
}

with test_tabs

const twinkle = "C C G G A A G - F F E E D D C -"

fn counts(tab: BrowserTab) -> List<Text> { tab.texts(css("#zoom-counts label")) }

fn offered(tab: BrowserTab) -> List<Text> { tab.texts(css("#offers label")) }

fn sentence(tab: BrowserTab) -> Text { tab.texts(css("#finding")).join("") }

test "each zoom counts its lengths, and the present one offers them" {
  tab = open_tab("/")
  look_for(tab, "C D E G")
  expect counts(tab) == [
    "2nd 15 lengths", "3rd 22 lengths", "4th 24 lengths", "5th 33 lengths",
    "6th 24 lengths", "7th 38 lengths", "8th 26 lengths", "9th 35 lengths",
  ]
  expect tab.is_checked("3rd 22 lengths") and offered(tab).size == 22
  expect sentence(tab) == "22 lengths hold your phrase."
  expect offered(tab)[..3] == [
    "8 steps, from step 2, 1 family free",
    "13 steps, from step 11, 1 family free",
    "16 steps, from step 2, 3 families free",
  ]
}

test "closing the finder changes and saves nothing, and it opens on the present zoom again" {
  tab = open_tab("/")
  look_for(tab, "C D E G")
  tab.click("5th 33 lengths")
  if each(true, false) { tab.click("Close") } else { tab.press("escape") }
  expect not tab.is_visible(role(:dialog)) and tab.stored_keys(:local).is_empty()
  expect melody(tab) == first_melody and zooms(tab) == ["3rd", "Off"] and tab.is_disabled("Undo")
  tab.click("Start from a phrase")
  expect tab.value("Your phrase") == "C D E G" and tab.is_checked("3rd 22 lengths")
}

test "Use it chooses a new tune, and is one step for Undo" {
  tab = open_tab("/")
  look_for(tab, "C D E G")
  use_offer(tab, "13 steps, from step 11, 1 family free")
  expect melody(tab) == "E G – G D – – C C G D C D" and not tab.is_visible(role(:dialog))
  expect marks(tab) == "0 1 11 12" and tab.texts(css("#regrouped span")).is_empty()
  tab.click("Undo")
  expect melody(tab) == first_melody and marks(tab) == "" and tab.is_disabled("Undo")
}

test "a pair of zooms is picked first, and its offers keep both, with the scale and tempo" {
  tab = open_tab(alberti_link)
  look_for(tab, "E D C D E E E -")
  expect tab.is_checked("3rd and 5th 2 lengths") and counts(tab).size == 9
  expect offered(tab)
    == ["44 steps, from step 7, 2 families free", "56 steps, from step 9, 3 families free"]
  tab.click("Use it")
  expect zooms(tab) == ["3rd", "5th"] and not tab.is_visible(role(:dialog))
  expect grid_notes(tab)[7..15].join(" ") == "E D C D E E E –"
  expect tab.value("Length") == "44"
    and tab.value("Tempo") == "360"
    and tab.value("Scale") == "major"
}

test "using a lone zoom's offer turns the second zoom off" {
  tab = open_tab(alberti_link)
  look_for(tab, "E D C D E E E -")
  tab.click("3rd 5 lengths")
  expect offered(tab).map(offer => offer[..2].to_int()) == [40, 44, 52, 56, 61]
  tab.click("Use it")
  expect zooms(tab) == ["3rd", "Off"] and tab.value("Length") == "40"
}

test "where no length holds the phrase, the finder says how much of it would fit" {
  tab = open_tab(alberti_link)
  look_for(tab, twinkle)
  expect counts(tab).count(count => count.ends_with(" 0 lengths")) == 9
  tab.click("3rd 0 lengths")
  expect sentence(tab) == "The first 11 notes would fit."
  expect offered(tab).is_empty() and tab.is_disabled("Use it")
}

test "the finder shows the current scale's notes, and reads the phrase by them" {
  tab = open_tab("/")
  tab.type("Scale", "Minor")
  look_for(tab, "c eb ? Bb c'")
  expect tab.texts(css("#phrase-help b")) == ["C D E♭ F G A♭ B♭ C′"]
  expect offered(tab)[0] == "8 steps, from step 1, 1 family free"
  tab.click("Use it")
  expect melody(tab) == "– C E♭ C B♭ C′ E♭ C′" and marks(tab) == "1 2 4 5"
  tab.type("Scale", "Major")
  expect melody(tab) == "– C E C B C′ E C′" and marks(tab) == "1 2 4 5"
}

test "each mistake gets its own sentence, and no offers" {
  tab = open_tab("/")
  look_for(tab, "C D")
  for (phrase, expected) in [
    ("C F G", "“F” isn't in the scale."),
    ("C", "A phrase has 2 to 16 words, and this has 1."),
    ("C C C C C C C C C C C C C C C C C", "A phrase has 2 to 16 words, and this has 17."),
    ("? ?", "A phrase needs at least one note or rest, and this has nothing but “?”."),
    (" ", "Type 2 to 16 words, separated by spaces."),
  ] {
    tab.type("Your phrase", phrase)
    expect sentence(tab) == expected
    expect counts(tab).is_empty() and offered(tab).is_empty() and tab.is_disabled("Use it")
  }
}

test "the keyboard alone can pick a zoom and an offer, and use it" {
  tab = open_tab("/")
  tab.press_in("Start from a phrase", "enter")
  expect tab.is_focused("Your phrase")
  tab.type("Your phrase", "C D E G")
  for key in "tab down up tab down down tab tab tab enter".words() { tab.press(key) }
  expect melody(tab) == "– D C D E G C G – D – D E G – G" and tab.is_focused("Start from a phrase")
}

test "Enter goes from the phrase to its offers, and uses none" {
  tab = open_tab("/")
  look_for(tab, "C D E G")
  tab.press("enter")
  expect tab.is_focused("8 steps, from step 2, 1 family free") and melody(tab) == first_melody
}

test "a shortcut can't change the tune behind the finder" {
  tab = open_tab("/")
  tab.type("Length", "4")
  look_for(tab, "C D E G")
  for key in ["s", "ctrl+z", "ctrl+z"] { tab.press_in("3rd 22 lengths", key) }
  expect melody(tab) == "C E G E"
}

test "the finder fits a small window, and each offer is in sight when the keyboard reaches it" {
  set_time_limit(120s)
  (width, height) = each((320, 560), (390, 700), (700, 400))
  tab = open_blank_tab()
  tab.add_touch_screen()
  tab.visit(alberti_link)
  tab.resize(width, height)
  look_for(tab, "C".repeat(80))
  expect not tab.overflows_horizontally(css("dialog"))
  tab.type("Your phrase", "C D E")
  expect not tab.overflows_horizontally(css("dialog"))
  for _ in 0..2 { tab.press("tab") }
  (frame, buttons) = (tab.bounding_box(css("dialog")), tab.bounding_box(css("dialog footer")))
  expect frame.x >= 0.0 and frame.x + frame.width <= F64(width)
  expect buttons.y + buttons.height <= F64(height)
  for _ in 0..=offered(tab).size {
    choice = tab.bounding_box(css("#offers input:focus"))
    expect frame.y <= choice.y and choice.y + choice.height <= buttons.y
    tab.press("down")
  }
}

test "a pair whose second zoom is the smaller keeps its order" {
  tab = open_tab("/?tune=5x3-15351535.major.360")
  look_for(tab, "C D E")
  expect tab.is_checked("5th and 3rd 30 lengths")
  use_offer(tab, "8 steps, from step 0, 1 family free")
  expect melody(tab) == "C D E D – D E D" and marks(tab) == "0 1 2" and zooms(tab) == ["5th", "3rd"]
  tab.click("Copy a link")
  expect tab.copied()?.ends_with("?tune=5x3-12320232.major.360") == true
}
