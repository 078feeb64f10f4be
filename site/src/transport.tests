import test_tabs { BrowserTab, css, open_blank_tab, open_tab }

with test_tabs

test "the tempo's number follows the slider and Undo" {
  tab = open_tab("/")
  tab.type("Tempo", "450")
  expect tab.texts(css("#tempo")) == ["450"]
  tab.click("Undo")
  expect tab.texts(css("#tempo")) == ["280"]
}

// They're measured from the top of the page, since a step may scroll it.
fn heights(tab: BrowserTab) -> List<F64> {
  top = tab.bounding_box(css("main")).y
  tab.bounding_boxes(css(".setting, .roll")).map(box => box.y - top)
}

test "on a phone, either way up, the fourth instrument's box moves no control" {
  set_time_limit(120s)
  tab = open_blank_tab()
  if each(false, true) { tab.add_touch_screen() }
  tab.visit("/?tune=8-1111.major.280")
  for width in [320, 360, 390, 430, 480, 520, 700, 930] {
    tab.resize(width, 800)
    before = heights(tab)
    tab.click("Also every 9th note")
    expect tab.count(css(".voices label")) == 4 and heights(tab) == before
    expect not tab.overflows_horizontally(css(".voices label:last-child"))
    tab.click("Off")
  }
}
