import test_tabs { BrowserTab, css, open_tab, wait }

with test_tabs

// The height of each house on a card, from left to right, with 0 where there's none.
fn heights(tab: BrowserTab, pace: Int) -> List<Int> {
  lots = "[data-pace='{pace}'] > .street > g"
  List.filled_by(tab.count(css(lots)), step => {
    wall = css("{lots}:nth-child({step + 1}) .wall")
    if tab.count(wall) == 0 { return 0 }
    tab.attribute(wall, "height")?.to_int() else panic("a wall has no height")
  })
}

test "every card shows the melody, with taller houses for higher pitches and none for rests" {
  tab = open_tab("/")
  for pace in [1, 3, 9, 27] {
    expect heights(tab, pace) == [36, 64, 78, 64, 106, 92, 78, 92, 134, 64, 0, 64, 106, 92, 0, 92]
  }

  // Step 8 of 16 begins at the middle of the card, and its wall is set in by 1.
  expect tab.attribute(css("[data-pace='1'] > .street > .note-8 .wall"), "x") == "501"
  expect tab.texts(css("[data-pace='9'] > .greeting")) == ["Greetings from every 9th note"]
}

test "balloons and the grid show where each copy has got to, until it's muted or stopped" {
  tab = open_tab("/")
  tab.click("Play")
  wait(3s)  // This is during tick 13.
  expect tab.attribute(css("[data-pace='1'] > .balloon"), "data-step") == "13"
  expect tab.attribute(css("[data-pace='3'] > .balloon"), "data-step") == "4"
  expect tab.attribute(css("[data-pace='9'] > .balloon"), "data-step") == "1"
  expect tab.texts(css(".balloon")) == ["E", "C′", "A"]
  expect tab.texts(css(".heard .step-number, .heard small")) == ["13", "12"]
  tab.click("Harp 1/3 speed")
  expect tab.texts(css(".balloon")) == ["E", "A"]
  tab.click("Stop")
  wait(1s)
  expect tab.count(css(".balloon, .heard")) == 0
}

test "the second zoom's card shows the melody too, and has its own balloon" {
  tab = open_tab("/?tune=3x5-13035303.major.280")
  for pace in [1, 3, 5] { expect heights(tab, pace) == [36, 64, 0, 64, 92, 64, 0, 64] }
  tab.click("Play")
  wait(3s)  // This is during tick 13.
  expect tab.attribute(css("[data-pace='3'] > .balloon"), "data-step") == "4"
  expect tab.attribute(css("[data-pace='5'] > .balloon"), "data-step") == "2"
}
