import test_tabs { css, open_tab }
import ./helpers { figures, go_to, toss, win_in_two }
import ./making/samples { at, floor_with, my_arch, titled }

with test_tabs

test "choosing the room that she's in keeps the game" {
  tab = open_tab("/")
  toss(tab, 15, 100)
  go_to(tab, "The Low Arch")
  expect figures(tab) == "4 4 1 3"
}

test "choosing the room that she has just won starts it again" {
  tab = open_tab("/")
  win_in_two(tab)
  expect tab.is_visible("She's home!") and not tab.is_visible("Your best is 2.")
  go_to(tab, "The Low Arch")
  expect figures(tab) == "5 4 0 3"
}

test "Start from gives a bare floor once that's chosen again, or its room has been deleted" {
  tab = open_tab("/")
  helpers.store_room(tab, "a", "My Arch", my_arch())
  tab.click("Rooms")
  tab.type("Start from", "My Arch")
  expect tab.value("Start from") == "own/a"
  if each(false, true) {
    tab.type("Start from", "A bare floor")
  } else {
    for button in ["Delete My Arch", "Delete"] { tab.click(button) }
  }

  expect tab.value("Start from") == ""
  tab.click("Make a room")
  expect tab.value("Title") == "My Room" and tab.is_visible("0 of 40")
}

test "a shared room that is broken can be copied, and choosing it leads to the first room" {
  tab = open_tab("/")
  broken = floor_with([at(:cubes(1), 130)])
  text = OwnRoom(titled("Sent", broken), 0).saved_text()
  tab.store(:local, "room/a", text.replace(`"is_shared":false`, `"is_shared":true`))
  go_to(tab, "Drum Roll")
  go_to(tab, "Sent")
  expect tab.texts(css("h2")) == ["The Low Arch 1 of 12"]
  helpers.make_room(tab, "Mine", source: "Sent")
  expect helpers.faults(tab) == ["Doll: Overlaps the cubes.", "Cubes: Overlaps her."]
}
