import test_tabs { css, open_tab }
import ./page_helpers { first_melody, melody }

with test_tabs

test "a tune from the album brings its own loop, scale and tempo" {
  tab = open_tab("/")
  tab.click("Album")
  tab.click("Alberti bass 8 steps, every 3rd and every 5th note")
  expect melody(tab) == "C G E G C G E G" and tab.value("Tempo") == "360"
  tab.type("Length", "12")
  expect melody(tab) == "C G E G C G E G C G E G"
}

test "each surprise is a new melody that contains itself" {
  tab = open_tab("/")
  tab.click("Surprise me")
  surprise = melody(tab)
  expect surprise != first_melody and tab.texts(css(".zoomed b")).join(" ") == surprise
  tab.click("Surprise me")
  expect melody(tab) != surprise
}

test "a surprise is a new melody even where there are few to choose from" {
  tab = open_tab("/?tune={each("3-111111111", "3-1232")}.major.280")
  for _ in 0..10 {
    before = melody(tab)
    tab.click("Surprise me")
    expect melody(tab) != before
  }
}

test "Clear leaves only rests, and one Undo takes back two presses of it" {
  tab = open_tab("/")
  tab.double_click("Clear")
  expect melody(tab) == "– ".repeat(16).trim()
  tab.click("Undo")
  expect melody(tab) == first_melody
}
