import test_tabs { css, open_tab }
import ./helpers { figures, go_to, toss, win_first_room }

with test_tabs

test "choosing the room that she's in keeps the game" {
  tab = open_tab("/")
  toss(tab, 15, 100)
  go_to(tab, "The Low Arch")
  expect figures(tab) == "4 4 1 3"
}

test "choosing the room that she has just won starts it again" {
  tab = open_tab("/")
  win_first_room(tab)
  expect tab.is_visible("She's home!") and not tab.is_visible("Your best is 2.")
  go_to(tab, "The Low Arch")
  expect figures(tab) == "5 4 0 3"
}
