import test_tabs { css, open_blank_tab, open_tab }
import ./page_helpers { places, tops }

with test_tabs

test "the tempo's number follows the slider and Undo" {
  tab = open_tab("/")
  tab.type("Tempo", "450")
  expect tab.texts(css("#tempo")) == ["450"]
  tab.click("Undo")
  expect tab.texts(css("#tempo")) == ["280"]
}

test "on a phone, either way up, the fourth instrument's box moves no control" {
  set_time_limit(120s)
  tab = open_blank_tab()
  if each(false, true) { tab.add_touch_screen() }
  tab.visit("/?tune=8-1111.major.280")
  controls = [css(".setting"), css(".roll")]
  for width in [320, 360, 390, 430, 480, 520, 700, 930] {
    tab.resize(width, 800)
    before = tops(places(tab, controls))
    tab.click("Also every 9th note")
    expect tab.count(css(".voices label")) == 4 and tops(places(tab, controls)) == before
    expect not tab.overflows_horizontally(css(".voices label:last-child"))
    tab.click("Off")
  }
}
