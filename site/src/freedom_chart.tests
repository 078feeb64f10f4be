import test_tabs { css, open_tab }
import ./page_helpers { first_melody, melody }

with test_tabs

// The counts in these tests were worked out apart from the page, by a separate program.
test "the chart counts the families at every length, and stars the roomiest" {
  tab = open_tab("/")
  expect tab.texts(css(".chart .count")).join(" ")
    == "3 2 2 2 5 1 4 3 3 5 4 2 7 2 2 2 7 2 6 3 5 3 10 1 7 2 4 2 9 3 4 5 3 3 4 5 13 6 4 2 9 2 "
      + "6 3 7 3 6 2 15 2 2 6 13 2 4 3 7 7 4 2 11"
  expect tab.texts(css(".roomy .length")) == ["8", "16", "26", "40", "52"]
  expect tab.texts(css("#freest"))
    == ["For every 3rd note, the most freedom is at 52 steps, with 15 notes to choose."]
  expect tab.bounding_box(css("#length-26 .bar")).height == 80.0
  expect tab.bounding_box(css("#length-52 .bar")).height == 120.0
}

test "the chart follows the zoom" {
  tab = open_tab("/")
  tab.click("Every 2nd note")
  expect tab.texts(css(".roomy .length")) == ["5", "7", "15", "21", "31", "45", "63"]
  expect tab.texts(css(".roomy .count")) == ["2", "3", "5", "6", "7", "8", "13"]
  expect tab.texts(css("#freest strong")) == ["63 steps"]
  expect tab.count(css(".roomy .star")) == 7 and tab.count(css(".chart .star")) == 7
}

test "the chart allows for a second zoom, and names every length in a tie" {
  tab = open_tab("/")
  tab.click("Also every 5th note")
  tab.click("Merge, changing 6 notes")
  expect tab.texts(css(".roomy .length")) == ["8", "16", "22", "44", "56"]
  expect tab.has_text(
    css("#freest"),
    "every 5th note, the most freedom is at 44 and 56 steps, with 9 notes",
  )
}

test "a bar picks its length, and the arrow keys go on from there" {
  tab = open_tab("/")
  tab.click("26 steps, 10 families, starred")
  expect tab.texts(css("#summary")) == ["26 steps in 10 families"] and tab.value("Length") == "26"
  tab.press("right")
  expect tab.is_focused("27 steps, 1 family") and tab.value("Length") == "27"
}

test "the browser's key for Back doesn't shorten the loop" {
  tab = open_tab("/")
  tab.press_in("16 steps, 7 families, starred", "alt+left")
  expect tab.value("Length") == "16"
}

test "the keys stop at each end of the chart, and one Undo takes back all of their moves" {
  tab = open_tab("/")
  tab.click("26 steps, 10 families, starred")
  for key in ["end", "right"] { tab.press(key) }
  expect tab.value("Length") == "64"
  for key in ["home", "left"] { tab.press(key) }
  expect melody(tab) == "C E G E"
  tab.click("Undo")
  expect melody(tab) == first_melody and tab.is_disabled("Undo")
}
