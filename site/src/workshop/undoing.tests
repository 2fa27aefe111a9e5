import test_tabs { BrowserTab, css, open_tab }
import ../helpers { QuietSpeaker, card_of, make_my_arch, move_piece, place_in_plan, win_and_build }
import ../speaker { Speaker }

with test_tabs, Speaker = QuietSpeaker {}

fn open_won_arch() -> BrowserTab {
  tab = open_tab("/")
  make_my_arch(tab)
  win_and_build(tab)
  tab
}

// It's empty unless the page is asking.
fn question(tab: BrowserTab) -> Text { tab.texts(css("dialog :is(h2, p)")).join(" ") }

fn copied_link(tab: BrowserTab) -> Text {
  tab.click("Copy link")
  tab.click("Close")
  tab.copied() else panic("nothing was copied")
}

const about_a_win = "Undo this change? The par, the link and the best score would be lost."

test "Undo asks before it loses a win, and a no changes nothing" {
  tab = open_won_arch()
  link = copied_link(tab)
  tab.press_in("The toy shelf", "z")
  expect question(tab) == about_a_win
  tab.click("Cancel")
  expect place_in_plan(tab, "Arch") == "600 0" and card_of(tab, 12) == "Best 2, par 2"
  expect copied_link(tab) == link

  tab.click("Undo")
  tab.click("Undo anyway")
  expect tab.is_visible("0 of 40") and card_of(tab, 12) == "No par yet"
  tab.click("Undo")
  expect question(tab) == "" and place_in_plan(tab, "Cottage") == "1050 0"
}

test "Undo doesn't ask to bring a win back, or to take back a title" {
  tab = open_won_arch()
  move_piece(tab, "Arch", 610)
  tab.click("Undo")
  expect question(tab) == "" and card_of(tab, 12) == "Best 2, par 2"
  tab.type("Title", "Ours")
  tab.click("Undo")
  expect question(tab) == "" and tab.value("Title") == "My Arch"
  expect card_of(tab, 12) == "Best 2, par 2"
  tab.click("Undo")
  expect question(tab) == about_a_win
}
