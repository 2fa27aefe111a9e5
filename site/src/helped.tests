// A game that has some of Show me's tosses in it. Each is put straight into the browser.
import test_tabs { css, open_tab }
import ./helpers { QuietSpeaker, card_of, come_to_last_toss, figures, make_last_toss, toss }
import ./rooms/all { rooms }
import ./speaker { Speaker }

with test_tabs, Speaker = QuietSpeaker {}

test "a game is helped until the last of Show me's tosses is undone, however often it's reloaded" {
  tab = open_tab("/")
  come_to_last_toss(tab, rooms[1], 2)
  reloads = each(false, true)
  for expected in ["2 2 4 Helped 5", "3 2 3 Helped 5", "3 2 2 Helped 5", "4 2 1 Helped 5"] {
    if reloads { tab.reload() }
    expect figures(tab) == expected
    tab.click("Undo")
  }

  expect figures(tab) == "5 2 0 5"
  toss(tab, -75, 95)
  if reloads { tab.reload() }
  expect figures(tab) == "4 2 1 5"
}

test "Show me's own game doesn't say Helped, and the player's does again afterward" {
  tab = open_tab("/")
  come_to_last_toss(tab, rooms[0], 1)
  tab.click("Show me")
  expect figures(tab) == "5 4 0 3"
  tab.click("Stop showing")
  expect figures(tab) == "4 4 1 Helped 3"
}

test "undoing a helped win leaves the game helped, and playing again doesn't" {
  tab = open_tab("/")
  come_to_last_toss(tab, rooms[0], 1)
  make_last_toss(tab, rooms[0])
  tab.click("Undo")
  expect figures(tab) == "4 4 1 Helped 3" and card_of(tab, 0) == "Par 3. Under way, 1 toss"
  make_last_toss(tab, rooms[0])
  tab.click("Play again")
  helpers.win_in_two(tab)
  expect tab.count(css(".victory .stars")) == 1 and card_of(tab, 0) == "Best 2, par 3"
}
