import test_tabs { css, open_tab }

with test_tabs

test "the first room shows a doll of five, an arch that fits four and an exit that wants four" {
  tab = open_tab("/")
  expect tab.texts(css(".doll .numeral")) == ["5"]
  expect tab.attribute(css(".doll"), "transform") == "translate(230.0 572.0)"
  expect tab.texts(css(".fits-size")) == ["4"] and tab.texts(css(".wanted")) == ["4"]
  expect tab.count(css(".shell")) == 0
}
