import codec
import test_tabs { BrowserTab, becomes_true, css, open_tab, wait }
import ./helpers {
  QuietSpeaker, address_of, card_of, copy_link, delete_room, figures, go_to, make_my_arch,
  move_piece, own_titles, place_in_plan, toss, win_in_two,
}
import ./making/samples { in_three, in_two, my_arch_won_by }
import ./rules/aim { Aim }
import ./speaker { Speaker }

with test_tabs, Speaker = QuietSpeaker {}

const refusal = "That link isn't a room that can be won."

fn make_and_win(tab: BrowserTab) -> Text {
  make_my_arch(tab)
  tab.click("Try it")
  expect not tab.is_visible("Copy link")
  win_in_two(tab)
  copy_link(tab)
}

fn link_won_by(aims: [Aim]) -> Text { address_of(my_arch_won_by(aims)) }

fn shared_count(tab: BrowserTab) -> Int {
  tab.click("Rooms")
  count = tab.count(css(".badge", text: "Shared"))
  tab.click("Close")
  count
}

test "a link opens in another browser, with its par, and opening it again finds the same room" {
  link = make_and_win(open_tab("/"))
  tab = open_tab(link, browser: "friend")
  expect tab.texts(css("h2")) == ["My Arch Shared"] and figures(tab) == "5 4 0 2"
  tab.click("Show me")
  expect becomes_true(10s, () => tab.count(css(".doll.home")) == 1)
  wait(3s)
  expect card_of(tab, 12) == "Par 2" and shared_count(tab) == 1

  toss(tab, 0, 30)
  go_to(tab, "The Low Arch")
  tab.reload()
  expect tab.texts(css("h2")) == ["The Low Arch 1 of 12"]
  tab.visit(link)
  expect own_titles(tab) == ["My Arch"] and figures(tab) == "5 4 1 2"
  win_in_two(tab)
  expect tab.count(css(".victory .earned")) == 2 and card_of(tab, 12) == "Best 3, par 2"
}

test "a link opens the room as it was, and leaves the maker's changed room alone" {
  tab = open_tab("/")
  link = make_and_win(tab)
  tab.click("Play again")
  toss(tab, 20, 100)
  tab.click("Build")
  tab.type("Title", "Ours")
  expect card_of(tab, 12) == "Best 2, par 2. Under way, 1 toss"
  move_piece(tab, "Arch", 700)
  expect card_of(tab, 12) == "No par yet" and not tab.is_visible("Copy link")
  tab.click("Undo")
  expect card_of(tab, 12) == "Best 2, par 2. Under way, 1 toss" and tab.is_visible("Copy link")

  move_piece(tab, "Arch", 700)
  tab.visit(link)
  expect own_titles(tab) == ["Ours", "My Arch"] and shared_count(tab) == 1
  expect helpers.place_of(tab, ".toy") == (600.0, 0.0)
  tab.click("Rooms")
  tab.click("Build Ours")
  expect place_in_plan(tab, "Arch") == "700 0"
}

test "a link that's cut short, or can't be won, adds nothing and opens the last room" {
  tab = open_tab("/")
  win_in_two(tab)
  go_to(tab, "Smaller Still")
  toss(tab, -75, 95)
  text = link_won_by(in_two).replace("/#room=", "")
  letter = (codec.from_base64(text) else []).utf8_lossy()
  expect letter.contains(`"arch":4`)
  too_low = codec.base64_url(letter.replace(`"arch":4`, `"arch":3`))
  damaged = each(text[..text.size / 2], too_low, "%E0%A4%A", "")
  for opener in [tab, open_tab("/#room={damaged}")] {
    if opener == tab { tab.visit("/#room={damaged}") }
    expect opener.is_visible(refusal) and own_titles(opener) == [] and opener.address() == "/"
    expect figures(opener) == "4 2 1 5" and card_of(opener, 0) == "Best 2, par 3"
  }
}

test "the lower par stands, with its tosses, and beating it changes nothing" {
  tab = open_tab(link_won_by(in_three))
  win_in_two(tab)
  expect card_of(tab, 12) == "Best 2, par 3" and copy_link(tab) == link_won_by(in_three)
  for aims in [in_two, in_three] {
    tab.visit(link_won_by(aims))
    expect card_of(tab, 12) == "Best 2, par 2" and own_titles(tab) == ["My Arch"]
    tab.click("Show me")
    expect tab.texts(css(".reading")) == ["20°", "100%"]
  }
}

test "a link to a room that the player has built, and not won, goes there and gives it a par" {
  tab = open_tab("/")
  make_my_arch(tab)
  tab.visit(link_won_by(in_two))
  expect figures(tab) == "5 4 0 2" and own_titles(tab) == ["My Arch"] and shared_count(tab) == 0
}

test "a shared room can be passed on, copied and deleted, but not built" {
  link = link_won_by(in_two)
  tab = open_tab(link)
  expect not tab.is_visible("Build")
  tab.click("Rooms")
  expect not tab.is_visible("Build My Arch")
    and copy_link(tab, button: "Copy link to My Arch") == link
  tab.type("Start from", "My Arch")
  tab.click("Make a room")
  expect tab.is_visible("Try it") and card_of(tab, 13) == "No par yet"
  delete_room(tab, "My Arch")
  expect own_titles(tab) == ["Copy of My Arch"] and tab.is_visible("Try it")
}

test "a link still opens in a browser that won't save it, which the page says" {
  tab = open_tab("/")
  tab.set_storage_full(true)
  tab.visit(link_won_by(in_two))
  expect figures(tab) == "5 4 0 2" and tab.is_visible(own_rooms.refusal)
}

test "the dialog that shows a link has a button to close it" {
  tab = open_tab(link_won_by(in_two))
  win_in_two(tab)
  tab.click("Copy link")
  expect tab.count(css("dialog")) == 1
  tab.click("Close")
  expect tab.count(css("dialog")) == 0
}

test "a link that's pasted into the same tab closes the dialog that showed it" {
  tab = open_tab(link_won_by(in_two))
  for button in ["Rooms", "Copy link to My Arch"] { tab.click(button) }
  expect tab.count(css("dialog")) == 2
  tab.visit(link_won_by(in_two))
  expect tab.count(css("dialog")) == 0
}
