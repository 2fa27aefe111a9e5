import test_tabs { BrowserTab, css, open_tab }
import ../helpers {
  QuietSpeaker, card_of, copy_link, make_my_arch, move_piece, place_in_plan, win_and_build,
}
import ../making/own_room { OwnRoom }
import ../making/samples { in_three, in_two }
import ../speaker { Speaker }

with test_tabs, Speaker = QuietSpeaker {}

fn open_won_arch() -> BrowserTab {
  tab = open_tab("/")
  make_my_arch(tab)
  win_and_build(tab)
  tab
}

// It's empty unless the page is asking.
fn question(tab: BrowserTab) -> Text { tab.texts(css("dialog :is(h2, p)")).join(" ") }

const about_a_win = "Undo this change? The par, the link and the best score would be lost."

test "Undo asks before it loses a win, and a no changes nothing" {
  tab = open_won_arch()
  link = copy_link(tab)
  tab.press_in("The toy shelf", "z")
  expect question(tab) == about_a_win
  tab.click("Cancel")
  expect place_in_plan(tab, "Arch") == "600 0" and card_of(tab, 12) == "Best 2, par 2"
  expect copy_link(tab) == link

  tab.click("Undo")
  tab.click("Undo anyway")
  expect tab.is_visible("0 of 40") and card_of(tab, 12) == "No par yet"
  tab.click("Undo")
  expect question(tab) == "" and place_in_plan(tab, "Cottage") == "1050 0"
}

test "Undo doesn't ask to bring a win back, or to take back a title" {
  tab = open_won_arch()
  move_piece(tab, "Arch", 610)
  tab.click("Undo")
  expect question(tab) == "" and card_of(tab, 12) == "Best 2, par 2"
  tab.type("Title", "Ours")
  tab.click("Undo")
  expect question(tab) == "" and tab.value("Title") == "My Arch"
  expect card_of(tab, 12) == "Best 2, par 2"
  tab.click("Undo")
  expect question(tab) == about_a_win
}

// Changes My Arch as another tab would.
fn meanwhile(tab: BrowserTab, change: fn(edit OwnRoom)) {
  key = tab.stored_keys(:local).first_where(it => it.starts_with("room/")) else panic("no room")
  var room = OwnRoom.from_saved_text(tab.stored(:local, key) else "") else panic("it's damaged")
  change(edit room)
  tab.store(:local, key, room.saved_text())
}

fn win_in_51(edit room: OwnRoom) { room.record_win(List.filled(49, in_three[0]) + in_two) }

test "the question names just what the room has to lose" {
  tab = open_tab("/")
  make_my_arch(tab)
  (is_sent, is_under_way, lost) = each(
    (true, false, "The par and the link"),
    (true, true, "The par, the link and the game that's under way"),
    (false, false, "The best score"),
    (false, true, "The best score and the game that's under way"),
  )
  meanwhile(tab, room => if is_sent { room.offer(in_two) } else { win_in_51(edit room) })
  if is_under_way {
    tab.click("Try it")
    helpers.toss(tab, 0, 30)
    tab.click("Build")
  }

  tab.click("Undo")
  expect question(tab) == "Undo this change? {lost} would be lost."
}

test "a game that's under way is no reason to ask" {
  tab = open_tab("/")
  make_my_arch(tab)
  tab.click("Try it")
  helpers.toss(tab, 0, 30)
  for button in ["Build", "Undo"] { tab.click(button) }
  expect question(tab) == "" and tab.is_visible("0 of 40")
}

test "the workshop's keys do nothing behind the question, and Escape is a no" {
  tab = open_won_arch()
  tab.press_in("The toy shelf", "z")
  for key in ["z", "right", "t"] { tab.press(key) }
  expect question(tab) == about_a_win
  tab.press("escape")
  expect question(tab) == "" and place_in_plan(tab, "Doll") == "150 0"
  expect card_of(tab, 12) == "Best 2, par 2"
}

test "a yes doesn't lose a par that another tab won while the page was asking" {
  tab = open_tab("/")
  make_my_arch(tab)
  meanwhile(tab, win_in_51)
  tab.click("Undo")
  meanwhile(tab, room => room.record_win(in_two))
  tab.click("Undo anyway")
  expect question(tab) == about_a_win
  tab.click("Undo anyway")
  expect question(tab) == "" and card_of(tab, 12) == "No par yet"
}

test "a yes doesn't undo what another tab built while the page was asking" {
  (first, second) = (open_won_arch(), open_tab("/"))
  first.click("Undo")
  second.click("Build")
  move_piece(second, "Arch", 610)
  first.click("Undo anyway")
  expect question(first) == "" and place_in_plan(first, "Arch") == "610 0"
}

test "each room has its own changes to undo, and only a won one asks" {
  tab = open_won_arch()
  helpers.make_room(tab, "Second")
  tab.click("Add drum")
  expect place_in_plan(tab, "Drum") == "600 0"
  move_piece(tab, "Drum", 500)

  for button in ["Rooms", "Build My Arch", "Undo"] { tab.click(button) }
  expect question(tab) == about_a_win
  tab.click("Undo anyway")
  expect tab.is_visible("0 of 40") and card_of(tab, 12) == "No par yet"

  for button in ["Rooms", "Build Second"] { tab.click(button) }
  expect place_in_plan(tab, "Drum") == "500 0"
  tab.click("Undo")
  expect question(tab) == "" and place_in_plan(tab, "Drum") == "600 0"
}
