import test_tabs { BrowserTab, css, open_tab }

with test_tabs

// The height of each house on a card, from left to right, with 0 where there's none.
fn heights(tab: BrowserTab, pace: Int) -> List<Int> {
  lots = "[data-pace='{pace}'] > .street > g"
  List.filled_by(tab.count(css(lots)), step => {
    wall = css("{lots}:nth-child({step + 1}) .wall")
    if tab.count(wall) == 0 { return 0 }
    tab.attribute(wall, "height")?.to_int() else panic("a wall has no height")
  })
}

test "every card shows the melody, with taller houses for higher pitches and none for rests" {
  tab = open_tab("/")
  for pace in [1, 3, 9, 27] {
    expect heights(tab, pace) == [36, 64, 78, 64, 106, 92, 78, 92, 134, 64, 0, 64, 106, 92, 0, 92]
  }

  expect tab.texts(css("[data-pace='9'] > .greeting")) == ["Greetings from every 9th note"]
}
