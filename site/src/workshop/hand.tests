import test_tabs { BrowserTab, css, open_tab }
import ../helpers { add_piece, card_of, faults, place_in_plan, store_won_room }
import ../making/samples { in_two, my_arch_won_by }

with test_tabs

const picture = css(".picture")

// My Arch is open in the workshop, with a par of 2.
fn open_workshop() -> BrowserTab {
  tab = open_tab("/")
  store_won_room(tab, my_arch_won_by(in_two))
  tab.click("Rooms")
  tab.click("Build My Arch")
  tab
}

// These points are the picture's, so the floor is at 620.
fn pull(tab: BrowserTab, from: (F64, F64), to: (F64, F64)) {
  tab.point_at(picture, from.0, from.1)
  tab.pointer_down()
  tab.point_at(picture, to.0, to.1)
}

fn number_in(tab: BrowserTab, field: Str) -> Int {
  tab.value(field).to_int() else panic("no number")
}

test "a drag moves a piece as one change, and a shaky click only chooses it" {
  set_time_limit(2m)
  tab = open_workshop()
  pull(tab, (630.0, 300.0), (632.0, 301.0))
  tab.pointer_up()
  expect tab.value("Fits") == "4" and tab.is_disabled("Undo")

  pull(tab, (630.0, 300.0), (930.0, 300.0))
  expect faults(tab) == ["Cottage: Overlaps the arch.", "Arch: Overlaps the cottage."]
  tab.point_at(picture, 430.0, 294.0)
  tab.pointer_up()
  expect (number_in(tab, "From the left") - 400).abs() <= 1 and tab.value("From the floor") == "0"
  expect card_of(tab, 12) == "No par yet"
  tab.click("Undo")
  expect place_in_plan(tab, "Arch") == "600 0" and card_of(tab, 12) == "Best 2, par 2"
}

test "books are sized by their corner, and she's dragged onto them" {
  set_time_limit(2m)
  tab = open_workshop()
  add_piece(tab, "books", 300)
  pull(tab, (448.0, 546.0), (604.0, 446.0))
  tab.pointer_up()
  expect tab.value("Width") == "300" and (number_in(tab, "Height") - 166).abs() <= 1
  height = number_in(tab, "Height")
  pull(tab, (150.0, 570.0), (450.0, 397.0))
  tab.pointer_up()
  expect number_in(tab, "From the floor") == height and faults(tab) == []
}

fn size_of_toy(tab: BrowserTab) -> (Int, Int) {
  (number_in(tab, "Width"), number_in(tab, "Height"))
}

test "a sizing drag that ends where it began keeps the toy's size, and the par" {
  set_time_limit(2m)
  tab = open_tab("/")
  tab.resize(1366, 768)
  helpers.make_my_arch(tab)
  add_piece(tab, "books", 1060, fields: [("Width", 100)])
  add_piece(tab, "cubes", 0)
  helpers.win_and_build(tab)
  tab.type("Piece", "Books")
  pull(tab, (1168.0, 546.0), (1143.0, 546.0))
  expect number_in(tab, "Width") < 90
  tab.point_at(picture, 1168.0, 546.0)
  tab.pointer_up()
  expect size_of_toy(tab) == (100, 66) and card_of(tab, 12) == "Best 2, par 2"
}

test "a sizing drag that's only sideways keeps the height" {
  set_time_limit(2m)
  tab = open_tab("/")
  tab.resize(1366, 768)
  helpers.make_room(tab, "Mine")
  add_piece(tab, "drum", 700)
  add_piece(tab, "books", 300)
  pull(tab, (448.0, 546.0), (548.0, 546.0))
  tab.pointer_up()
  expect (number_in(tab, "Width") - 240).abs() <= 1 and number_in(tab, "Height") == 66
}

test "Escape, or an interrupted touch, puts a piece back" {
  set_time_limit(2m)
  tab = open_workshop()
  pull(tab, (630.0, 300.0), (430.0, 300.0))
  tab.press("escape")
  tab.pointer_up()
  tab.finger_down(picture, 630.0, 300.0)
  tab.finger_move(picture, 430.0, 300.0)
  tab.cancel_touch()
  expect place_in_plan(tab, "Arch") == "600 0" and tab.is_disabled("Undo")
}

test "on a phone, a finger drags a thin shelf, and a second finger has no say" {
  set_time_limit(2m)
  tab = open_workshop()
  tab.resize(390, 760)
  add_piece(tab, "shelf", 200)
  tab.finger_down(picture, 300.0, 405.0)
  tab.finger_down(picture, 950.0, 550.0, finger: 2)
  tab.finger_move(picture, 800.0, 550.0, finger: 2)
  tab.finger_up(finger: 2)
  tab.finger_move(picture, 20.0, 305.0)
  tab.finger_up()
  expect tab.value("From the left") == "0" and (number_in(tab, "From the floor") - 276).abs() <= 4
  expect place_in_plan(tab, "Cottage") == "950 0"
}

test "a drag that's under way when the workshop is left is forgotten" {
  set_time_limit(2m)
  tab = open_workshop()
  pull(tab, (630.0, 300.0), (430.0, 300.0))
  tab.press("t")
  tab.pointer_up()
  tab.click("Build")
  expect place_in_plan(tab, "Arch") == "600 0"
}
