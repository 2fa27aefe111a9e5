import test_tabs { css, open_tab }
import ./helpers { figures, go_to, toss, win_first_room }

with test_tabs

test "choosing the room that she's in keeps the game" {
  tab = open_tab("/")
  toss(tab, 15, 100)
  go_to(tab, "The Low Arch")
  expect figures(tab) == "4 4 1 3"
}

test "the whole game can be played through to its ending" {
  set_time_limit(2m)
  tab = open_tab("/")
  tab.set_frame_rate(10)

  // With no sound, the test can stay in the simulated browser, which is much quicker.
  tab.click("Sound")
  for index, room in rooms {
    if index > 0 { tab.click("Next room") }
    for aim in room.solution { toss(tab, aim.lean, aim.strength) }
  }

  expect tab.is_visible("The whole family is home!")
  expect tab.is_visible("That's every room, with 36 of 36 stars.")
}

test "winning only the last room isn't the ending" {
  tab = open_tab("/")
  go_to(tab, "All Five Again")
  for aim in rooms[11].solution { toss(tab, aim.lean, aim.strength) }
  expect tab.is_visible("She's home!")
  tab.click("Choose a room")
  expect tab.count(css(".room")) == 12
}

test "choosing the room that she has just won starts it again" {
  tab = open_tab("/")
  win_first_room(tab)
  expect tab.is_visible("She's home!") and not tab.is_visible("Your best is 2.")
  go_to(tab, "The Low Arch")
  expect figures(tab) == "5 4 0 3"
}
