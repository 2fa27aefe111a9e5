import test_tabs { BrowserTab, css, open_tab }
import ./helpers { QuietSpeaker, card_of, figures, go_to, toss, toss_all, win_in_two }
import ./speaker { Speaker }

with test_tabs

fn first_score(tab: BrowserTab) -> Text {
  tab.click("Rooms")
  stars = tab.attribute(css("#score-0 .stars"), "aria-label") else ""
  score = "{stars}. {tab.texts(css("#score-0"))[0]}. {tab.texts(css(".note"))[0]}"
  tab.click("Close")
  score
}

fn win_in_four(tab: BrowserTab) {
  for _ in 0..2 { toss(tab, 0, 20) }
  win_in_two(tab)
}

test "a better score replaces the best, a worse one doesn't, and both outlast a reload" {
  tab = open_tab("/")
  expect first_score(tab) == "0 of 3 stars. Par 3. 0 of 36 stars"
  win_in_four(tab)
  expect tab.count(css(".victory .earned")) == 2
  expect first_score(tab) == "2 of 3 stars. Best 4, par 3. 2 of 36 stars"

  tab.click("Play again")
  win_in_two(tab)
  tab.click("Play again")
  win_in_four(tab)
  expect tab.is_visible("Your best is 2.")
  tab.reload()
  expect first_score(tab) == "3 of 3 stars. Best 2, par 3. 3 of 36 stars"
}

test "wins in two tabs are both kept" {
  (first, second) = (open_tab("/"), open_tab("/"))
  go_to(second, "Drum Roll")
  win_in_two(first)
  toss_all(second, rooms[6].solution)
  expect first_score(first) == "3 of 3 stars. Best 2, par 3. 6 of 36 stars"
}

test "a full browser keeps a best score only until the page is reloaded" {
  tab = open_tab("/")
  tab.set_storage_full(true)
  win_in_two(tab)
  expect first_score(tab) == "3 of 3 stars. Best 2, par 3. 3 of 36 stars"
  tab.reload()
  expect first_score(tab) == "0 of 3 stars. Par 3. 0 of 36 stars"
}

test "a reload comes back to the room that was chosen" {
  tab = open_tab("/")
  go_to(tab, "Dress Up Again")
  tab.reload()
  expect tab.texts(css("h2")) == ["Dress Up Again 6 of 12"] and figures(tab) == "5 5 0 7"
}

test "a reload opens the room that any tab chose last, and this tab's game is kept"
    with Speaker = QuietSpeaker {} {
  first = open_tab("/")
  helpers.make_my_arch(first)
  first.click("Try it")
  go_to(open_tab("/"), "Drum Roll")
  toss(first, 20, 100)
  first.reload()
  expect first.texts(css("h2")) == ["Drum Roll 7 of 12"]
  expect card_of(first, 12) == "No par yet. Under way, 1 toss"
}

test "progress that can't be read, or that names no room, starts from the first" {
  tab = open_tab("/")
  tab.store(:local, "progress", each("[1, 2", `{"last_room": "The Attic"}`))
  tab.reload()
  expect figures(tab) == "5 4 0 3"
}

test "scores that were saved before games were kept still open" {
  tab = open_tab("/")
  tab.store(:local, "progress", `{"best":{"The Low Arch":2},"last_room":"Smaller Still"}`)
  tab.reload()
  expect figures(tab) == "5 2 0 5" and card_of(tab, 0) == "Best 2, par 3"
}
