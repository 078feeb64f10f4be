import test_tabs { css, open_blank_tab, open_tab }
import ./page_helpers { first_melody, melody }

with test_tabs

test "a tune from the album brings its own loop, scale and tempo" {
  tab = open_tab("/")
  tab.click("Album")
  tab.click("Alberti bass 8 steps, every 3rd and every 5th note")
  expect melody(tab) == "C G E G C G E G" and tab.value("Tempo") == "360"
  tab.type("Length", "12")
  expect melody(tab) == "C G E G C G E G C G E G"
}

test "a tune from the album with two zooms has four copies" {
  tab = open_tab("/")
  tab.click("Album")
  tab.click("Two windows 40 steps, every 3rd and every 7th note")
  expect tab.texts(css("#summary")) == ["40 steps in 10 families"] and tab.value("Tempo") == "360"
  expect melody(tab).starts_with("C G – G C′ D – G ")
  expect tab.texts(css(".voices label"))
    == ["Chimes full speed", "Harp 1/3 speed", "Reed 1/7 speed", "Bass 1/21 speed"]
}

test "each surprise is a new melody that contains itself" {
  tab = open_tab("/")
  tab.click("Surprise me")
  surprise = melody(tab)
  expect surprise != first_melody and tab.texts(css(".zoomed b")).join(" ") == surprise
  tab.click("Surprise me")
  expect melody(tab) != surprise
}

test "a surprise is a new melody even where there are few to choose from" {
  tab = open_tab("/?tune={each("3-111111111", "3-1232")}.major.280")
  for _ in 0..10 {
    before = melody(tab)
    tab.click("Surprise me")
    expect melody(tab) != before
  }
}

test "Clear leaves only rests, and one Undo takes back two presses of it" {
  tab = open_tab("/")
  tab.double_click("Clear")
  expect melody(tab) == "– ".repeat(16).trim()
  tab.click("Undo")
  expect melody(tab) == first_melody
}

const buttons: List<Text> = [
  "Start from a phrase",
  "Unpin",
  "Album",
  "Surprise me",
  "Clear",
  "Spread out",
  "Undo",
  "Redo",
]

test "every button is whole and clear of the others, down to a small phone" {
  set_time_limit(120s)
  tab = open_blank_tab()
  if each(false, true) { tab.add_touch_screen() }
  tab.visit("/")
  for width in [320, 360, 390, 480, 700, 1280] {
    tab.resize(width, 800)
    expect not tab.overflows_horizontally(css("html"))
    header = tab.bounding_box(css("header:has(.tools)"))
    boxes = buttons.map(button => tab.bounding_box(button))
    for index, box in boxes {
      expect header.x <= box.x and box.x + box.width <= header.x + header.width
      expect not tab.overflows_horizontally(buttons[index])
      expect not boxes[..index].any(other => other.overlaps(box))
    }

    expect tab.bounding_box("Undo").y == tab.bounding_box("Redo").y
  }
}

test "in a wide window the buttons stay beside the caption, and a long one moves nothing" {
  set_time_limit(120s)
  tab = open_tab("/")
  tab.resize(1280, 900)
  tab.type("Length", "64")
  tab.hover("Step 0")
  (caption, tools) = (tab.bounding_box(css("#family")), tab.bounding_box(css(".tools")))
  expect tools.x >= caption.x + caption.width
  tab.hover("Step 10")
  expect tab.texts(css("#family strong")) == ["Steps 10, 14, 26, 30, 42, 46, 58 and 62"]
  expect tab.bounding_box(css("#family")).height == caption.height
}
