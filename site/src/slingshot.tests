import test_tabs { BrowserTab, css, open_tab, wait }
import ./helpers { place_of }

with test_tabs

const start = (230.0, 572.0)

fn pull_back() -> BrowserTab {
  tab = open_tab("/")
  tab.point_at(css(".stage"), 600.0, 200.0)
  tab.pointer_down()
  tab.point_at(css(".stage"), 540.0, 280.0)
  tab
}

fn has_moved(tab: BrowserTab) -> Bool {
  wait(2s)
  place_of(tab, ".doll") != start
}

test "pulling down and left, and letting go, tosses her up and right" {
  tab = pull_back()
  expect tab.texts(css(".reading")) == ["37°", "50%"] and not has_moved(tab)
  tab.pointer_up()
  expect has_moved(tab) and place_of(tab, ".doll").0 > 320.0 and tab.count(css(".band")) == 0
}

test "a pull that's brought back to where it began is no toss" {
  tab = pull_back()
  expect tab.count(css(".arc")) == 1
  tab.point_at(css(".stage"), 603.0, 202.0)
  expect tab.count(css(".arc")) == 0
  tab.pointer_up()
  expect not has_moved(tab)
}

test "a plain click is no toss" {
  tab = open_tab("/")
  tab.click(css(".stage"))
  expect not has_moved(tab)
}

test "a touch that's canceled is no toss" {
  tab = open_tab("/")
  tab.finger_down(css(".stage"), 300.0, 100.0)
  tab.finger_move(css(".stage"), 200.0, 200.0)
  expect tab.count(css(".band")) == 1
  tab.cancel_touch()
  expect not has_moved(tab) and tab.count(css(".band")) == 0
}

test "a second finger neither aims nor tosses" {
  tab = open_tab("/")
  tab.finger_down(css(".stage"), 300.0, 100.0)
  tab.finger_move(css(".stage"), 200.0, 200.0)
  tab.finger_down(css(".stage"), 500.0, 100.0, finger: 2)
  tab.finger_move(css(".stage"), 600.0, 200.0, finger: 2)
  tab.finger_up(finger: 2)
  expect not has_moved(tab) and tab.value("Lean") == "45"
  tab.finger_up()
  expect has_moved(tab)
}

test "Escape lets go of a pull without tossing" {
  tab = pull_back()
  tab.press("escape")
  tab.pointer_up()
  expect not has_moved(tab)
}

test "a newcomer is shown how to pull, until they try it" {
  tab = open_tab("/")
  expect tab.count(css(".coach")) == 1
  tab.point_at(css(".stage"), 600.0, 200.0)
  tab.pointer_down()
  expect tab.count(css(".coach")) == 0
}

test "a context menu, which swallows the release, cancels a pull" {
  tab = pull_back()
  tab.fire_event(css(".stage"), "contextmenu")
  expect tab.count(css(".band")) == 0
  tab.pointer_up()
  expect not has_moved(tab)
}

test "a pull that's under way can't aim or toss once a showing starts" {
  tab = pull_back()
  tab.press("s")
  tab.point_at(css(".stage"), 700.0, 280.0)
  tab.pointer_up()
  expect tab.texts(css(".reading")) == ["20°", "100%"] and helpers.figures(tab) == "5 4 0 3"
}

test "leaving the tab cancels a pull" {
  tab = pull_back()
  expect tab.count(css(".band")) == 1
  tab.hide()
  tab.show()
  expect tab.count(css(".band")) == 0
}

// The pull is 100 of the picture's units, which is half strength on a large screen.
test "a small screen takes a longer pull, for its size" {
  tab = open_tab("/")
  tab.resize(390, 760)
  tab.point_at(css(".stage"), 600.0, 200.0)
  tab.pointer_down()
  tab.point_at(css(".stage"), 540.0, 280.0)
  expect tab.texts(css(".reading")) == ["37°", "28%"]
}
