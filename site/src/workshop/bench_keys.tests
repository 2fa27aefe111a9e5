import test_tabs { open_tab }
import ../helpers { figures, make_my_arch, make_room, place_in_plan }

with test_tabs

test "the keys choose, move and remove pieces, undo that, and try the room" {
  tab = open_tab("/")
  make_my_arch(tab)
  tab.press_in("Add cubes", "enter")
  for key in ["up", "up", "shift+down", "p", "right", "shift+right", "n", "n", "left"] {
    tab.press(key)
  }

  expect ["Cubes", "Arch", "Doll"].map(it => place_in_plan(tab, it)) == ["530 19", "611 0", "140 0"]

  tab.focus("The toy shelf")
  for key in ["delete", "p", "delete"] { tab.press(key) }
  expect tab.is_visible("1 of 40")
  tab.press("z")
  expect tab.is_visible("2 of 40")
  tab.press("t")
  expect figures(tab) == "5 4 0 –"
}

test "an arrow that's held down makes one change" {
  tab = open_tab("/")
  make_room(tab, "Mine")
  tab.focus("The toy shelf")
  tab.press("right")
  tab.key_down("right")
  for _ in 0..3 { tab.key_repeat("right") }
  tab.key_up("right")
  expect tab.value("From the left") == "200"
  tab.press("z")
  expect tab.value("From the left") == "160"
}

test "a field keeps its own keys, and none reaches the game behind the workshop" {
  tab = open_tab("/")
  make_my_arch(tab)
  for key in ["backspace", "t", "left"] { tab.press_in("Tip", key) }
  tab.press_in("From the left", "up")
  expect place_in_plan(tab, "Arch") == "601 0" and tab.value("Tip") == "t"
  tab.press_in("The toy shelf", "space")
  helpers.go_to(tab, "The Low Arch")
  expect figures(tab) == "5 4 0 3"
}

test "T doesn't try a broken room" {
  tab = open_tab("/")
  make_room(tab, "Mine")
  tab.press_in("The toy shelf", "up")
  tab.press("t")
  expect tab.is_disabled("Try it")
}
