import test_tabs { css, open_tab, wait }
import ./helpers { aim, layers, place_of, toss }

with test_tabs

test "the first room shows a doll of five, an arch that fits four and an exit that wants four" {
  tab = open_tab("/")
  expect tab.texts(css(".doll .numeral")) == ["5"]
  expect tab.attribute(css(".doll"), "transform") == "translate(230.0 572.0)"
  expect tab.texts(css(".fits-size")) == ["4"] and tab.texts(css(".wanted")) == ["4"]
  expect tab.count(css(".shell")) == 0
}

test "a hard landing leaves her shell where she came down" {
  tab = open_tab("/")
  toss(tab, 15, 100)

  // She starts at 230, and the range is 770² × sin 30° / 1500 = 198.
  (x, y) = place_of(tab, ".shell")
  expect x.is_near(428.0, 2.0) and y == 572.0
  expect layers(tab) == "4" and tab.texts(css(".shell .numeral")) == ["5"]
  expect tab.count(css(".cottage.open")) == 1
}

test "a toss ends in the same place at any frame rate" {
  places = [12, 60, 144].map(rate => {
    tab = open_tab("/", browser: "at {rate}")
    tab.set_frame_rate(rate)
    toss(tab, 20, 100)
    place_of(tab, ".doll")
  })

  expect places[0] == places[1] and places[1] == places[2] and places[0].0 > 500.0
}

test "Toss does nothing while she's in the air" {
  tab = open_tab("/")
  aim(tab, 0, 60)
  tab.click("Toss")
  wait(200ms)
  aim(tab, 90, 100)
  tab.press_in("Toss", "enter")
  wait(3s)
  expect place_of(tab, ".doll") == (230.0, 572.0)
}

test "the arc says what a toss will do, and where" {
  tab = open_tab("/")
  aim(tab, 0, 82)
  expect tab.texts(css(".verdict")) == ["Stops here"]
  aim(tab, 15, 100)
  expect tab.texts(css(".verdict")) == ["Knocks off shell 5"]
  promised = place_of(tab, ".ghost-doll")
  tab.click("Toss")
  expect tab.count(css(".arc")) == 0
  wait(5s)
  expect place_of(tab, ".shell") == promised
}

test "she puts a shell back on by dropping gently into it" {
  tab = open_tab("/")
  toss(tab, 0, 100)
  aim(tab, 0, 50)
  expect tab.texts(css(".verdict")) == ["Puts on shell 5"]
  toss(tab, 0, 50)
  expect layers(tab) == "5" and tab.count(css(".shell")) == 0
  expect tab.count(css(".cottage.open")) == 0
}

test "the page fits the window, on a laptop and on a phone either way up" {
  set_time_limit(2m)
  (width, height) = helpers.windows[each(0..helpers.windows.size)]
  tab = open_tab("/")
  tab.resize(width, height)
  helpers.go_to(tab, "Light on Her Feet")
  expect not tab.overflows_horizontally(css("html"))
  stage = tab.bounding_box(css(".stage"))
  for control in ["Rooms", "Undo", "Show me", css(".tip")] {
    box = tab.bounding_box(control)
    expect box.y + box.height <= F64(height) and not box.overlaps(stage)
  }
}

test "random clicks and keys never break the page" {
  set_time_limit(2m)
  open_tab("/").run_random_steps(60)
}

test "Undo doesn't cover the scores on a small phone that's on its side" {
  tab = open_tab("/")
  tab.resize(640, 280)
  helpers.go_to(tab, "Light on Her Feet")
  expect not tab.bounding_box(css(".scoreboard")).overlaps(tab.bounding_box("Undo"))
}

test "no part of the page covers another, at any size of window" {
  set_time_limit(2m)
  tab = open_tab("/")
  helpers.go_to(tab, "Light on Her Feet")
  for width in [320, 568, 740, 1366] {
    for height in [200, 260, 320, 512, 513, 760] {
      tab.resize(width, height)
      helpers.expect_nothing_covered(tab, "hgroup, .scoreboard, button, label, .stage, .tip")
    }
  }
}

test "the first game in README.md goes as it says" {
  tab = open_tab("/")
  expect helpers.figures(tab) == "5 4 0 3"
    and helpers.tip(tab)
      == "Five layers won't fit that gap. Toss her high, and the hard landing will knock a shell off."
  aim(tab, 20, 100)
  expect tab.texts(css(".verdict")) == ["Knocks off shell 5"]
  toss(tab, 20, 100)
  expect layers(tab) == "4" and place_of(tab, ".shell").1 == 572.0
  expect helpers.tip(tab) == "Four layers fit. Now toss her low, through the arch and home."
  aim(tab, 85, 95)
  expect tab.texts(css(".verdict")) == ["Home!"]
  toss(tab, 85, 95)
  expect helpers.win_card(tab)[..2] == ["She's home!", "2 tosses, and par is 3."]
  expect tab.count(css(".victory .earned")) == 3
}
