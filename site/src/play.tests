import test_tabs { BrowserTab, becomes_true, css, open_tab, wait }
import ./helpers { QuietSpeaker, figures, layers, place_of, tip, win_in_two }
import ./rooms/all { rooms }
import ./speaker { Speaker }

with test_tabs

test "winning a room leads on to the next, where she has all five layers again" {
  tab = open_tab("/")
  expect figures(tab) == "5 4 0 3" and not tab.is_visible("She's home!")
  win_in_two(tab)
  expect figures(tab) == "4 4 2 3" and tab.is_visible("She's home!")
  expect tab.is_visible("2 tosses, and par is 3.") and tab.count(css(".member.shed")) == 1
  expect tip(tab) == "Home, and dressed just right."
  tab.click("Next room")
  expect tab.texts(css("header h2")) == ["Smaller Still 2 of {rooms.size}"]
  expect figures(tab) == "5 2 0 5" and tab.is_disabled("Undo") and tab.count(css(".shell")) == 0
}

test "Undo takes back one toss at a time, even in mid-air" {
  tab = open_tab("/")
  helpers.toss(tab, 15, 100)
  landed = place_of(tab, ".doll")
  tab.click("Toss")
  wait(300ms)
  tab.click("Undo")
  wait(3s)
  expect place_of(tab, ".doll") == landed and figures(tab) == "4 4 1 3"
  tab.click("Undo")
  expect figures(tab) == "5 4 0 3" and tab.count(css(".shell")) == 0 and tab.is_disabled("Undo")
}

test "Undo takes back a restart" {
  tab = open_tab("/")
  helpers.toss(tab, 15, 100)
  tab.click("Restart")
  expect figures(tab) == "5 4 0 3" and tab.is_disabled("Restart")
  tab.click("Undo")
  expect figures(tab) == "4 4 1 3"
}

test "a restart in mid-air stops the toss" {
  tab = open_tab("/")
  helpers.aim(tab, 15, 100)
  tab.click("Toss")
  wait(300ms)
  tab.click("Restart")
  wait(3s)
  expect layers(tab) == "5" and place_of(tab, ".doll") == (230.0, 572.0)
}

test "a doll that has lost too many shells is told which to put on" {
  tab = open_tab("/")
  helpers.toss(tab, 0, 100)
  expect tip(tab) == second_tip
  helpers.toss(tab, 0, 100)
  expect tip(tab)
    == "She has 3 layers, and the exit wants 4. Drop her gently into shell 4 to put it back on, or undo."
}

test "Show me plays the room through, scores nothing, and gives the player's game back" {
  tab = open_tab("/")
  helpers.toss(tab, 0, 100)
  tab.click("Show me")
  expect figures(tab) == "5 4 0 3" and tab.is_disabled("Undo") and tab.is_disabled("Toss")
  expect becomes_true(10s, () => tab.count(css(".doll.home")) == 1)
  expect not tab.is_visible("She's home!")
  wait(3s)
  expect figures(tab) == "4 4 1 3" and tab.texts(css(".reading")) == ["0°", "100%"]
  tab.click("Undo")
  expect figures(tab) == "5 4 0 3" and tab.is_disabled("Undo")
  tab.click("Rooms")
  expect tab.is_visible("0 of 36 stars")
}

test "a showing can be stopped in mid-air, and started again from the top" {
  tab = open_tab("/")
  tab.click("Show me")
  wait(1500ms)
  expect figures(tab) == "5 4 1 3"
  tab.click("Stop showing")
  wait(5s)
  expect figures(tab) == "5 4 0 3" and place_of(tab, ".doll") == (230.0, 572.0)
  tab.click("Show me")
  expect becomes_true(10s, () => tab.count(css(".doll.home")) == 1)
}

test "going to another room ends a showing" {
  tab = open_tab("/")
  tab.click("Show me")
  wait(1500ms)
  helpers.go_to(tab, "Smaller Still")
  wait(10s)
  expect figures(tab) == "5 2 0 5" and tab.is_visible("Show me")
}

test "Undo after a restart in mid-air goes back to before that toss" {
  tab = open_tab("/")
  helpers.toss(tab, 15, 100)
  landed = place_of(tab, ".doll")
  tab.click("Toss")
  wait(300ms)
  tab.click("Restart")
  tab.click("Undo")
  wait(3s)
  expect place_of(tab, ".doll") == landed and figures(tab) == "4 4 1 3"
}

test "a toss waits while its tab is hidden" {
  tab = open_tab("/")
  helpers.aim(tab, 0, 100)
  tab.click("Toss")
  wait(200ms)
  tab.hide()
  wait(1m)
  tab.show()
  wait(100ms)
  expect layers(tab) == "5" and place_of(tab, ".doll").1 < 450.0
  wait(3s)
  expect layers(tab) == "4"
}

test "another room starts with the first aim, and none of the last room's words" {
  tab = open_tab("/")
  helpers.aim(tab, 0, 100)
  tab.click("Toss")
  expect becomes_true(3s, () => tab.texts(css(".words")) == ["Pop!"])
  helpers.go_to(tab, "Smaller Still")
  expect tab.count(css(".burst")) == 0 and tab.texts(css(".reading")) == ["35°", "80%"]
}

const first_tip =
  "Five layers won't fit that gap. Toss her high, and the hard landing will knock a shell off."

const second_tip = "Four layers fit. Now toss her low, through the arch and home."

test "the first room's tip moves on once she fits the arch, and comes back with Undo" {
  tab = open_tab("/")
  helpers.toss(tab, 20, 100)
  expect tip(tab) == second_tip
  tab.click("Undo")
  expect tip(tab) == first_tip
  for _ in 0..2 { helpers.toss(tab, 0, 100) }
  expect tip(tab)
    == "She has 3 layers, and the exit wants 4. Drop her gently into shell 4 to put it back on, or undo."
}

// The tip goes by what she's wearing now, however she came to wear it.
fn expect_a_fitting_tip(tab: BrowserTab) {
  worn = layers(tab).to_int() else panic("she has no number")
  match worn {
    4 if tab.count(css(".doll.home")) == 1 => expect tip(tab) == "Home, and dressed just right."
    5 => expect tip(tab) == first_tip
    4 => expect tip(tab) == second_tip
    else => expect tip(tab).contains("into shell {worn + 1} to put it back on")
  }
}

test "in the first room, the tip suits her size at every moment of any game" (aims: [Aim; 3])
    with Speaker = QuietSpeaker {} {
  set_time_limit(2m)
  tab = open_tab("/")
  tab.set_frame_rate(10)
  for step in rooms[0].solution[..1] + aims[..] {
    helpers.aim(tab, step.lean, step.strength)
    tab.press_in("Toss", "enter")
    for _ in 0..6 {
      wait(500ms)
      expect_a_fitting_tip(tab)
    }
  }

  tab.reload()
  expect_a_fitting_tip(tab)
}

test "another room's tip stays as it is when she wears what its exit wants" {
  tab = open_tab("/")
  helpers.go_to(tab, "Hold the Door")
  helpers.toss(tab, 20, 100)
  expect figures(tab) == "4 4 1 4" and tip(tab).starts_with("The gate stays up only while")
}

test "A Soft Landing's tip moves on once she has no shell to spare, and comes back with Undo" {
  tab = open_tab("/")
  helpers.go_to(tab, "A Soft Landing")
  first = tip(tab)
  helpers.toss(tab, 10, 95)
  expect layers(tab) == "4" and tip(tab).contains("cushion") and not tip(tab).contains("spare")
  tab.click("Undo")
  expect tip(tab) == first and first.contains("only one shell to spare")
}

test "Down the Well's tip suggests a knock only until she has had one" {
  tab = open_tab("/")
  helpers.go_to(tab, "Down the Well")
  helpers.toss(tab, 60, 80)
  expect layers(tab) == "5" and tip(tab).ends_with("Try a knock against the gate.")
  helpers.toss(tab, 65, 100)
  expect layers(tab) == "4"
    and tip(tab).contains("over the well")
    and not tip(tab).contains("knock")
}
