import test_tabs { BrowserTab, css, open_tab }
import ../helpers { QuietSpeaker, card_of, make_my_arch, store_won_room, toss, win_in_two }
import ../making/samples { at, floor_with, in_two, titled, won }
import ../speaker { Speaker }

with test_tabs, Speaker = QuietSpeaker {}

test "stepping Fits or Wants away and back drops nothing, and three steps are one change" {
  set_time_limit(2m)
  tab = open_tab("/")
  make_my_arch(tab)
  tab.click("Try it")
  win_in_two(tab)
  tab.click("Play again")
  toss(tab, 0, 30)
  tab.click("Build")
  for (piece, field) in [("Arch", "Fits"), ("Cottage", "Wants")] {
    tab.type("Piece", piece)
    for (key, size) in [("up", "3"), ("down", "4")] {
      tab.press_in(field, key)
      expect tab.value(field) == size
    }
  }

  for _ in 0..2 {
    expect card_of(tab, 12) == "Best 2, par 2. Under way, 1 toss"
    tab.reload()
  }

  tab.type("Piece", "Arch")
  for _ in 0..3 { tab.press_in("Fits", "up") }
  expect tab.value("Fits") == "1" and card_of(tab, 12) == "No par yet"
  tab.click("Undo")
  expect tab.value("Fits") == "4" and card_of(tab, 12) == "Best 2, par 2. Under way, 1 toss"
}

// It has one of each kind of piece, and a second gate to wire to. Only the arch is in her way.
const sampler = floor_with([
  at(:arch(4), 600),
  at(:toy(:shelf, 300, 20), 0, y: 500),
  at(:cubes(2), 0),
  at(:plate(3, 0), 100, y: 520),
  at(:bell(1), 400, y: 550),
  at(:gate, 1050),
  at(:gate, 1120),
])

fn all_that_is_kept(tab: BrowserTab) -> List<Text?> {
  ["room/a", "game/own/a"].map(key => tab.stored(:local, key))
}

// The fields are found on the page, so that a new one is tried too.
test "all that's done in any field is one change, and none if it ends where it began" {
  set_time_limit(2m)
  tab = open_tab("/")
  store_won_room(tab, won(titled("Sampler", sampler), in_two))
  helpers.go_to(tab, "Sampler")
  toss(tab, 0, 30)
  tab.click("Build")
  expect card_of(tab, 12) == "Best 2, par 2. Under way, 1 toss"
  kept = all_that_is_kept(tab)

  (away, back) = each(("up", "down"), ("down", "up"))
  for index in 0..sampler.pieces.size {
    tab.type("Piece", sampler.label(index))
    for number in 1..=tab.count(css(".fields label")) {
      field = css(".fields label:nth-of-type({number}) :is(input, select)")
      first = tab.value(field)
      for _ in 0..3 { tab.press_in(field, away) }
      if tab.value(field) == first { continue }
      while tab.value(field) != first { tab.press_in(field, back) }
      expect all_that_is_kept(tab) == kept and tab.is_disabled("Undo")

      for _ in 0..3 { tab.press_in(field, away) }
      expect all_that_is_kept(tab) != kept
      tab.click("Undo")
      expect all_that_is_kept(tab) == kept and tab.is_disabled("Undo")
    }
  }
}

test "leaving a list ends its change" {
  set_time_limit(2m)
  tab = open_tab("/")
  make_my_arch(tab)
  for _ in 0..2 {
    tab.press_in("Fits", "up")
    tab.focus("The toy shelf")
  }

  tab.click("Undo")
  expect tab.value("Fits") == "3"
}
