import json
import test_tabs { css, open_tab, wait }
import ./helpers {
  QuietSpeaker, aim, card_of, delete_room, figures, go_to, go_to_card, own_titles, place_of,
  store_room, tip, toss, win_in_two,
}
import ./making/layouts { layout_of, plan_of }
import ./making/samples { at, floor_with, my_arch, well }
import ./rooms/all { rooms }
import ./rules/kept { Kept, replay }
import ./speaker { Speaker }

with test_tabs, Speaker = QuietSpeaker {}

test "a room has no par or Show me until it's won, and then par is the fewest tosses" {
  tab = open_tab("/")
  store_room(tab, "a", "My Arch", my_arch())
  expect card_of(tab, 12) == "No par yet"
  go_to(tab, "My Arch")
  tab.press("s")
  expect figures(tab) == "5 4 0 –" and not tab.is_visible("Show me") and tab.is_enabled("Toss")
  toss(tab, 0, 30)
  win_in_two(tab)
  expect tab.is_visible("3 tosses, and par is 3.") and not tab.is_visible("Next room")
  tab.click("Play again")
  win_in_two(tab)
  tab.reload()
  expect figures(tab) == "5 4 0 2" and card_of(tab, 12) == "Best 2, par 2"
  expect tab.is_visible("Show me") and tab.texts(css("h2")) == ["My Arch"]
  tab.click("Rooms")
  expect tab.is_visible("0 of 36 stars")
}

test "a toss that never settles is taken back after 20 seconds" {
  tab = open_tab("/")
  tab.set_frame_rate(10)
  store_room(tab, "a", "The Well", well())
  go_to(tab, "The Well")
  toss(tab, 0, 30)
  aim(tab, 30, 70)
  expect tab.texts(css(".verdict")) == ["Never settles"]
  tab.click("Toss")
  wait(19500ms)
  expect figures(tab) == "5 4 2 –"
  wait(1s)
  expect figures(tab) == "5 4 1 –" and place_of(tab, ".doll") == (200.0, 132.0)
  expect tip(tab) == "She never settled, so that toss is taken back."
  expect card_of(tab, 12) == "No par yet. Under way, 1 toss"
  tab.click("Undo")
  expect figures(tab) == "5 4 0 –" and tip(tab) == ""
}

test "rooms that share a title have their own scores and games, and are deleted alone" {
  tab = open_tab("/")
  toss(tab, 20, 100)
  for id in ["a", "b"] {
    store_room(tab, id, "The Low Arch", plan_of(rooms[0].layout))
  }

  go_to_card(tab, 12)
  win_in_two(tab)
  go_to_card(tab, 13)
  for _ in 0..2 { toss(tab, 0, 20) }
  tab.reload()
  expect [0, 12, 13].map(index => card_of(tab, index))
    == ["Par 3. Under way, 1 toss", "Best 2, par 2", "No par yet. Under way, 2 tosses"]

  tab.click("Rooms")
  tab.click(css("#own-13 [aria-label^=Delete]"))
  tab.click("Delete")
  tab.click("Close")
  expect figures(tab) == "4 4 1 3" and card_of(tab, 12) == "Best 2, par 2"
  expect tab.stored_keys(:local) == ["game/The Low Arch", "progress", "room/a"]
}

test "deleting a room asks first" {
  tab = open_tab("/")
  store_room(tab, "a", "My Arch", my_arch())
  tab.click("Rooms")
  tab.click("Delete My Arch")
  expect tab.is_visible("Delete My Arch?")
  tab.click("Cancel")
  tab.reload()
  expect own_titles(tab) == ["My Arch"]
  delete_room(tab, "My Arch")
  tab.reload()
  expect own_titles(tab) == []
}

test "a win in a room that another tab has rebuilt or deleted changes nothing that's kept" {
  tab = open_tab("/")
  store_room(tab, "a", "My Arch", my_arch())
  go_to(tab, "My Arch")
  rebuilt = OwnRoom(samples.titled("My Arch", floor_with([at(:arch(4), 601)])), 0).saved_text()
  kept = each(some(rebuilt), none)
  tab.store(:local, "room/a", kept, is_heard: each(true, false))
  toss(tab, 20, 100)
  expect tab.stored(:local, "game/own/a") is none
  toss(tab, 85, 95)
  expect tab.is_visible("2 tosses, in a room that has since been changed.")
  expect tab.stored(:local, "room/a") == kept
}

test "a damaged room is left out, and the rest open" {
  tab = open_tab("/")
  for id in ["a", "b"] { store_room(tab, id, "Room {id}", my_arch()) }
  go_to(tab, "Room a")
  text = tab.stored(:local, "room/a") else panic("it wasn't kept")
  tab.store(:local, "room/a", each(text[..40], text.replace("600", "1e99"), "[".repeat(100_000)))
  tab.reload()
  expect figures(tab) == "5 4 0 3" and own_titles(tab) == ["Room b"]
}

test "if the browser won't save a room's par, the page says so, and keeps it until it's closed" {
  tab = open_tab("/")
  store_room(tab, "a", "My Arch", my_arch())
  go_to(tab, "My Arch")
  tab.set_storage_full(true)
  win_in_two(tab)
  expect tab.is_visible(refusal) and card_of(tab, 12) == "Best 2, par 2"
  tab.click("Rooms")
  expect tab.is_visible("Not saved")
}

test "a win in 51 tosses is a best score, with no par, stars, Show me or link" {
  tab = open_tab("/")
  store_room(tab, "a", "My Arch", my_arch())
  game = replay(layout_of(my_arch()), List.filled(49, samples.in_three[0])) else panic("it has won")
  tab.store(:local, "game/own/a", Kept.of(game).map(it => json.encode(it)))
  go_to(tab, "My Arch")
  win_in_two(tab)
  expect tab.is_visible("51 tosses. It takes 50 or fewer to set a par.")
  expect tab.count(css(".victory .stars")) == 0
    and not tab.is_visible("Show me")
    and not tab.is_visible("Copy link")
  expect card_of(tab, 12) == "Best 51, no par yet"
}

test "any later win saves a room that the browser had refused, even if it's no better" {
  tab = open_tab("/")
  store_room(tab, "a", "My Arch", my_arch())
  go_to(tab, "My Arch")
  for is_full in [true, false] {
    tab.set_storage_full(is_full)
    win_in_two(tab)
    tab.click("Play again")
  }

  tab.reload()
  expect card_of(tab, 12) == "Best 2, par 2"
}

test "a full browser still deletes a room that it had saved, and its game" {
  tab = open_tab("/")
  store_room(tab, "a", "My Arch", my_arch())
  go_to(tab, "My Arch")
  toss(tab, 20, 100)
  tab.set_storage_full(true)
  delete_room(tab, "My Arch")
  expect own_titles(tab) == [] and tab.stored_keys(:local) == ["progress"]
}
