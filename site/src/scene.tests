import test_tabs { css, open_tab }
import ./helpers { aim, go_to, place_of, toss }

with test_tabs

test "the arc's dots follow the parabola of the toss" {
  tab = open_tab("/")
  aim(tab, 30, 80)
  path = tab.attribute(css(".dots:not(.onward)"), "d") else ""
  dots =
    path.split('M').list()[1..].map(dot => dot.split(' ').list().filter_map(it => it.to_float()))

  // She leaves (230, 572) at 616, so 308 across and 533.5 up. The tenth dot is 0.375 s later.
  expect dots[9][0].is_near(345.5, 0.5) and dots[9][1].is_near(477.4, 1.5)
}

test "a shell on a plate lights its lamp and lifts the gate, and Undo drops it again" {
  tab = open_tab("/")
  go_to(tab, "Hold the Door")
  toss(tab, 20, 100)
  expect tab.count(css(".on .plate")) == 1 and tab.count(css(".on .lamp")) == 1
  expect place_of(tab, ".grille") == (700.0, 348.0)
  tab.click("Undo")
  expect tab.count(css(".on")) == 0 and place_of(tab, ".grille") == (700.0, 484.0)
}

test "a heavy plate says what it needs, and one of two plates doesn't lift a gate" {
  tab = open_tab("/")
  go_to(tab, "Heavy and Light")
  expect tab.texts(css(".weight-tag")) == ["NEEDS 5"]
  toss(tab, 20, 80)
  expect tab.count(css(".lamp")) == 2 and tab.count(css(".on .lamp")) == 1
  expect place_of(tab, ".grille") == (800.0, 484.0)
}

test "each arch and each exit shows its own size" {
  tab = open_tab("/")
  go_to(tab, "Smaller Still")
  expect tab.texts(css(".fits-size")) == ["3", "2"] and tab.texts(css(".wanted")) == ["2"]

  // The first arch's gap is 73 high, which leaves 547 of the room's 620.
  expect tab.attribute(css(".arch.size-3 .wood"), "height") == "547"
}

test "the row of dolls dims just the shells that are off" {
  tab = open_tab("/")
  go_to(tab, "Smaller Still")
  expect tab.count(css(".member.shed")) == 0
  for _ in 0..2 { toss(tab, 0, 100) }
  expect tab.texts(css(".member.shed .numeral")) == ["4", "5"]
}

test "the arc says when a toss will take her home" {
  tab = open_tab("/")
  toss(tab, 20, 100)
  aim(tab, 85, 95)
  expect tab.texts(css(".verdict")) == ["Home!"]
}

test "the cottage opens, and the scoreboard agrees, only at just the size that it wants" {
  tab = open_tab("/")
  for (open, matched) in [(0, 0), (1, 2), (0, 0)] {
    expect tab.count(css(".cottage.open")) == open and tab.count(css(".matched")) == matched
    toss(tab, 0, 100)
  }
}

test "every shell is drawn, either on her or lying in the room" {
  tab = open_tab("/")
  go_to(tab, "Smaller Still")
  for (strength, worn, loose) in [
    (100, "4", "5"), (100, "3", "5 4"), (100, "2", "5 4 3"), (50, "3", "5 4"), (50, "4", "5"),
  ] {
    toss(tab, 0, strength)
    expect helpers.layers(tab) == worn and tab.texts(css(".shell .numeral")).join(" ") == loose
  }
}

test "a cup is in front of her while she flies, or sits in it and can see out" {
  tab = open_tab("/")
  in_front = css(".doll ~ .shell .numeral")
  for cups in ["5", "4", ""] {
    toss(tab, 0, 100)
    expect tab.texts(in_front).join(" ") == cups
  }

  tab.click("Toss")
  expect tab.texts(in_front).join(" ") == "5 4 3"
}

test "once she's home, no cup is in front of her" {
  tab = open_tab("/")
  helpers.win_in_two(tab)
  expect tab.count(css(".shell ~ .doll.home")) == 1 and tab.count(css(".doll ~ .shell")) == 0
}
