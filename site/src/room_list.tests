import test_tabs { BrowserTab, css, open_tab }
import ./helpers { figures, go_to, toss, win_first_room }

with test_tabs

fn first_score(tab: BrowserTab) -> Text {
  tab.click("Rooms")
  stars = tab.attribute(css("#score-0 .stars"), "aria-label") else ""
  score = "{stars}. {tab.texts(css("#score-0"))[0]}. {tab.texts(css(".note"))[0]}"
  tab.click("Close")
  score
}

fn win_first_room_slowly(tab: BrowserTab) {
  for _ in 0..2 { toss(tab, 0, 20) }
  win_first_room(tab)
}

test "a better score replaces the best, a worse one doesn't, and both outlast a reload" {
  tab = open_tab("/")
  expect first_score(tab) == "0 of 3 stars. Par 3. 0 of 36 stars"
  win_first_room_slowly(tab)
  expect tab.count(css(".victory .earned")) == 2
  expect first_score(tab) == "2 of 3 stars. Best 4, par 3. 2 of 36 stars"

  tab.click("Play again")
  win_first_room(tab)
  tab.click("Play again")
  win_first_room_slowly(tab)
  expect tab.is_visible("Your best is 2.")
  tab.reload()
  expect first_score(tab) == "3 of 3 stars. Best 2, par 3. 3 of 36 stars"
}

test "a reload comes back to the room that was chosen" {
  tab = open_tab("/")
  go_to(tab, "Dress Up Again")
  tab.reload()
  expect tab.texts(css("h2")) == ["Dress Up Again 6 of 12"] and figures(tab) == "5 5 0 7"
}

test "choosing the room that she's in keeps the game" {
  tab = open_tab("/")
  toss(tab, 15, 100)
  go_to(tab, "The Low Arch")
  expect figures(tab) == "4 4 1 3"
}

test "wins in two tabs are both kept" {
  (first, second) = (open_tab("/"), open_tab("/"))
  go_to(second, "Drum Roll")
  win_first_room(first)
  for aim in rooms[6].solution { toss(second, aim.lean, aim.strength) }
  expect first_score(first) == "3 of 3 stars. Best 2, par 3. 6 of 36 stars"
}

test "progress that can't be read, or that names no room, starts from the first" {
  tab = open_tab("/")
  tab.store(:local, "progress", each("[1, 2", `{"last_room": "The Attic"}`))
  tab.reload()
  expect figures(tab) == "5 4 0 3"
}

test "the whole game can be played through to its ending" {
  set_time_limit(2m)
  tab = open_tab("/")
  tab.set_frame_rate(10)

  // With no sound, the test can stay in the simulated browser, which is much quicker.
  tab.click("Sound")
  for index, room in rooms {
    if index > 0 { tab.click("Next room") }
    for aim in room.solution { toss(tab, aim.lean, aim.strength) }
  }

  expect tab.is_visible("The whole family is home!")
  expect tab.is_visible("That's every room, with 36 of 36 stars.")
}

test "winning only the last room isn't the ending" {
  tab = open_tab("/")
  go_to(tab, "All Five Again")
  for aim in rooms[11].solution { toss(tab, aim.lean, aim.strength) }
  expect tab.is_visible("She's home!")
  tab.click("Choose a room")
  expect tab.count(css(".room")) == 12
}

test "choosing the room that she has just won starts it again" {
  tab = open_tab("/")
  win_first_room(tab)
  expect tab.is_visible("She's home!") and not tab.is_visible("Your best is 2.")
  go_to(tab, "The Low Arch")
  expect figures(tab) == "5 4 0 3"
}

test "a full browser keeps a best score only until the page is reloaded" {
  tab = open_tab("/")
  tab.set_storage_full(true)
  win_first_room(tab)
  expect first_score(tab) == "3 of 3 stars. Best 2, par 3. 3 of 36 stars"
  tab.reload()
  expect first_score(tab) == "0 of 3 stars. Par 3. 0 of 36 stars"
}
