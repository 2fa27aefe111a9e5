// Taking over from Show me.
import test_tabs { BrowserTab, becomes_true, css, open_blank_tab, open_tab, wait }
import ./helpers {
  QuietSpeaker, address_of, card_of, copy_link, figures, go_to, make_my_arch, place_of,
  store_won_room, take_over_after, toss, toss_all, watch, win_card,
}
import ./making/samples { in_three, in_two, my_arch_won_by }
import ./rooms/kit { tosses }
import ./speaker { Speaker }

with test_tabs, Speaker = QuietSpeaker {}

fn aim_of(tab: BrowserTab) -> Text { tab.texts(css(".reading")).join(" ") }

fn stars_in_all(tab: BrowserTab) -> Text {
  tab.click("Rooms")
  words = tab.texts(css(".note")).join(" ")
  tab.click("Close")
  words
}

test "taking over after a toss leads to a helped win, which earns nothing" {
  tab = open_tab("/")
  take_over_after(tab, 1)
  expect figures(tab) == "4 4 1 Helped 3" and aim_of(tab) == "85° 95%"
  tab.click("Toss")
  wait(5s)
  expect win_card(tab) == ["She's home, with help!", "2 tosses.", "Play again", "Next room"]
  expect tab.count(css(".victory .stars")) == 0
  expect stars_in_all(tab) == "0 of 36 stars" and card_of(tab, 0) == "Par 3"
}

test "T takes back a toss in the air, and undoing the rest makes the game the player's own" {
  tab = open_tab("/")
  go_to(tab, "Smaller Still")
  tab.click("Show me")
  watch(tab, 3, in_air: true)
  tab.press("t")
  expect figures(tab) == "3 2 2 Helped 5" and aim_of(tab) == "55° 80%"
  tab.click("Undo")
  expect figures(tab) == "4 2 1 Helped 5"
  tab.click("Undo")
  expect figures(tab) == "5 2 0 5" and tab.is_disabled("Undo")
  toss_all(tab, tosses([(-75, 95), (-75, 90), (55, 80), (25, 95), (85, 70)]))
  expect tab.count(css(".victory .earned")) == 3 and card_of(tab, 1) == "Best 5, par 5"
}

test "Undo goes back through Show me's tosses to the game that the player had" {
  tab = open_tab("/")
  go_to(tab, "Hold the Door")
  toss(tab, 0, 30)
  take_over_after(tab, 1)
  expect figures(tab) == "4 4 1 Helped 4" and tab.texts(css(".shell .numeral")) == ["5"]
  expect tab.count(css(".on .plate")) == 1 and place_of(tab, ".grille").1 == 348.0
  for _ in 0..2 { tab.click("Undo") }
  expect figures(tab) == "5 4 1 4"
  toss_all(tab, tosses([(20, 100), (70, 100)]))
  expect card_of(tab, 4) == "Best 3, par 4"
}

test "the game that Take over replaces doesn't outlast leaving the room" {
  tab = open_tab("/")
  toss_all(tab, tosses([(0, 30), (20, 100)]))
  take_over_after(tab, 1)
  for room in ["Drum Roll", "The Low Arch"] { go_to(tab, room) }
  expect figures(tab) == "4 4 1 Helped 3"
  tab.click("Undo")
  expect figures(tab) == "5 4 0 3" and tab.is_disabled("Undo")
}

test "undoing a Restart brings the help back, and a helped win leaves the best score alone" {
  tab = open_tab("/")
  toss_all(tab, tosses([(0, 30), (20, 100), (85, 95)]))
  tab.click("Play again")
  take_over_after(tab, 1)
  tab.click("Restart")
  expect figures(tab) == "5 4 0 3"
  tab.click("Undo")
  expect figures(tab) == "4 4 1 Helped 3"
  toss(tab, 85, 95)
  expect win_card(tab)[..2] == ["She's home, with help!", "2 tosses."]
  expect card_of(tab, 0) == "Best 3, par 3" and stars_in_all(tab) == "3 of 36 stars"
}

test "taking over during the first toss gives only the aim" {
  tab = open_tab("/")
  tab.click("Show me")
  watch(tab, 1, in_air: true)
  wait(300ms)
  tab.click("Take over")
  expect figures(tab) == "5 4 0 3" and aim_of(tab) == "20° 100%"
  expect place_of(tab, ".doll") == (230.0, 572.0) and tab.is_disabled("Undo")
  tab.click("Toss")
  wait(5s)
  toss(tab, 85, 95)
  expect tab.count(css(".victory .earned")) == 3 and card_of(tab, 0) == "Best 2, par 3"
}

test "a helped win in a made room leaves its par, its link and Show me as they were" {
  tab = open_tab("/")
  make_my_arch(tab)
  tab.click("Try it")
  toss_all(tab, tosses([(20, 100), (0, 30), (85, 95)]))
  link = copy_link(tab)
  tab.click("Play again")
  take_over_after(tab, 1)
  expect aim_of(tab) == "0° 30%"
  toss(tab, 85, 95)
  expect win_card(tab)
    == ["She's home, with help!", "2 tosses.", "Play again", "Copy link", "Back to building"]
  expect card_of(tab, 12) == "Best 3, par 3" and copy_link(tab) == link
  tab.click("Show me")
  expect becomes_true(20s, () => tab.count(css(".doll.home")) == 1) and figures(tab) == "4 4 3 3"
}

test "there's no taking over before Show me plays, or once it has won" {
  tab = open_tab("/")
  toss(tab, 0, 30)
  tab.press("t")
  expect not tab.is_visible("Take over") and figures(tab) == "5 4 1 3" and aim_of(tab) == "0° 30%"
  tab.click("Show me")
  expect tab.is_visible("Take over")
  expect becomes_true(10s, () => tab.count(css(".doll.home")) == 1)
  tab.press("t")
  expect not tab.is_visible("Take over") and figures(tab) == "4 4 2 3"
  wait(3s)
  expect figures(tab) == "5 4 1 3" and aim_of(tab) == "0° 30%"
}

test "as after Restart, Undo finds a game that was won or in mid-air as it was before that toss" {
  tab = open_tab("/")
  toss_all(tab, tosses([(0, 30), (20, 100)]))
  helpers.aim(tab, 85, 95)
  tab.click("Toss")
  wait(each(100ms, 5s))
  take_over_after(tab, 1)
  for _ in 0..2 { tab.click("Undo") }
  expect figures(tab) == "4 4 2 3"
}

test "a showing that isn't taken over gives back a toss in mid-air, which plays on" {
  tab = open_tab("/")
  take_over_after(tab, 1)
  tab.click("Toss")
  wait(100ms)
  tab.click("Show me")
  watch(tab, 1)
  if each(true, false) { tab.click("Stop showing") }
  wait(10s)
  expect win_card(tab)[..2] == ["She's home, with help!", "2 tosses."]
    and card_of(tab, 0) == "Par 3"
}

test "the aim is the next toss's, from the very frame in which a toss has finished" {
  tab = open_tab("/")
  tab.click("Show me")
  watch(tab, 1, in_air: true)
  while tab.count(css(".verdict")) == 0 { wait(5ms) }
  expect aim_of(tab) == "20° 100%"
  tab.press("t")
  expect figures(tab) == "4 4 1 Helped 3" and aim_of(tab) == "85° 95%"
  wait(10s)
  expect figures(tab) == "4 4 1 Helped 3"
}

test "in a shared room too, a helped game is kept, and its win sets no best score" {
  tab = open_tab(address_of(my_arch_won_by(in_three)))
  take_over_after(tab, 2)
  tab.reload()
  expect figures(tab) == "4 4 2 Helped 3"
  toss(tab, 85, 95)
  expect win_card(tab)[..2] == ["She's home, with help!", "3 tosses."]
    and card_of(tab, 12) == "Par 3"
}

test "if another tab lowers the par meanwhile, the aim still follows the tosses being shown" {
  tab = open_tab("/")
  store_won_room(tab, my_arch_won_by(in_three))
  go_to(tab, "My Arch")
  tab.click("Show me")
  watch(tab, 1)
  store_won_room(tab, my_arch_won_by(in_two))
  watch(tab, 2)
  tab.click("Take over")
  expect figures(tab) == "4 4 2 Helped 2" and aim_of(tab) == "85° 95%"
}

test "a game that the workshop's Undo brings back is still helped" {
  tab = open_tab("/")
  store_won_room(tab, my_arch_won_by(in_two))
  go_to(tab, "My Arch")
  take_over_after(tab, 1)
  tab.click("Build")
  helpers.move_piece(tab, "Cottage", 1000)
  tab.click("Undo")
  tab.click("Try it")
  expect figures(tab) == "4 4 1 Helped 2"
}

test "Space makes the next toss after T, and a key that's held on the button doesn't" {
  tab = open_tab("/")
  tab.click("Show me")
  watch(tab, 1)
  key = each("t", "enter", "space")
  if key != "t" { tab.focus("Take over") }
  tab.key_down(key)
  tab.key_repeat(key)
  tab.key_up(key)
  wait(5s)
  expect figures(tab) == "4 4 1 Helped 3"
  tab.press("space")
  wait(5s)
  expect tab.is_visible("She's home, with help!")
}

test "How to play mentions Take over, even where it lists no keys" {
  tab = open_tab("/")
  tab.click("How to play")
  expect tab.texts(css("dialog p")).any(it => it.contains("press Take over"))
  expect tab.is_visible("Take over from Show me")
}

fn expect_a_fit(tab: BrowserTab, target: Str, height: Int) {
  boxes = tab.bounding_boxes(css("hgroup, dt, dd:not(.helped), button, label, .stage, .tip"))
  box = tab.bounding_box(css(target))
  expect boxes.count(other => other != box and other.overlaps(box)) == 0
  expect box.y + box.height <= F64(height) and not tab.overflows_horizontally(css("html"))
}

test "Take over and Helped fit any window, and cover nothing" {
  set_time_limit(2m)
  tab = open_blank_tab()
  if each(false, true) { tab.add_touch_screen() }
  tab.visit("/")
  tab.set_frame_rate(10)
  windows = helpers.windows[..] + [(320, 568), (370, 660), (568, 320), (844, 340), (760, 760)]
  tab.click("Show me")
  watch(tab, 1)
  for (width, height) in windows {
    tab.resize(width, height)
    expect_a_fit(tab, ".take-over", height)
  }

  tab.click("Take over")
  for (width, height) in windows {
    tab.resize(width, height)
    expect_a_fit(tab, ".helped", height)
  }
}
