import test_tabs { css, open_tab }
import ../helpers { QuietSpeaker, card_of, make_my_arch, toss, win_first_room }
import ../speaker { Speaker }

with test_tabs, Speaker = QuietSpeaker {}

test "stepping Fits or Wants away and back drops nothing, and three steps are one change" {
  set_time_limit(2m)
  tab = open_tab("/")
  make_my_arch(tab)
  tab.click("Try it")
  win_first_room(tab)
  tab.click("Play again")
  toss(tab, 0, 30)
  tab.click("Build")
  for (piece, field) in [("Arch", "Fits"), ("Cottage", "Wants")] {
    tab.type("Piece", piece)
    for (key, size) in [("up", "3"), ("down", "4")] {
      tab.press_in(field, key)
      expect tab.value(field) == size
    }
  }

  for _ in 0..2 {
    expect card_of(tab, 12) == "Best 2, par 2. Under way, 1 toss"
    tab.reload()
  }

  tab.type("Piece", "Arch")
  for _ in 0..3 { tab.press_in("Fits", "up") }
  expect tab.value("Fits") == "1" and card_of(tab, 12) == "No par yet"
  tab.click("Undo")
  expect tab.value("Fits") == "4" and card_of(tab, 12) == "Best 2, par 2. Under way, 1 toss"
}
