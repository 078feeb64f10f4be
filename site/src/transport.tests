import test_tabs { css, open_tab }

with test_tabs

test "the tempo's number follows the slider and Undo" {
  tab = open_tab("/")
  tab.type("Tempo", "450")
  expect tab.texts(css("#tempo")) == ["450"]
  tab.click("Undo")
  expect tab.texts(css("#tempo")) == ["280"]
}
