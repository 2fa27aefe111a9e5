import json
import test_tabs { BrowserTab, becomes_true, css, open_tab, wait }
import ./helpers {
  QuietSpeaker, come_to_last_toss, go_to, make_last_toss, take_over_after, toss, toss_all, win_card,
  win_in_two,
}
import ./speaker { Speaker }

with test_tabs, Speaker = QuietSpeaker {}

const heading = "The whole family is home!"

test "the whole game can be played through to its ending" {
  set_time_limit(2m)
  tab = open_tab("/")
  tab.set_frame_rate(10)
  for index, room in rooms {
    if index > 0 { tab.click("Next room") }
    toss_all(tab, room.solution)
  }

  expect tab.is_visible("The whole family is home!")
  expect tab.is_visible("That's every room, with 36 of 36 stars.")
}

test "winning only the last room isn't the ending" {
  tab = open_tab("/")
  go_to(tab, "All Five Again")
  toss_all(tab, rooms[11].solution)
  expect tab.is_visible("She's home!")
  tab.click("Choose a room")
  expect tab.count(css(".room")) == 12
}

test "the twelfth best score brings the finale in The Low Arch, and a helped win doesn't" {
  set_time_limit(2m)
  tab = open_tab("/")
  tab.set_frame_rate(10)
  for room in rooms[1..] {
    go_to(tab, room.title)
    toss_all(tab, room.solution)
  }

  expect win_card(tab)[0] == "She's home!"
  go_to(tab, "The Low Arch")
  take_over_after(tab, 1)
  toss(tab, 85, 95)
  expect win_card(tab)[0] == "She's home, with help!"

  tab.click("Play again")
  win_in_two(tab)
  expect win_card(tab) == [
    heading,
    "2 tosses, and par is 3.",
    "That's every room, with 36 of 36 stars.",
    "Play again",
    "Choose a room",
  ]

  tab.click("Play again")
  win_in_two(tab)
  expect win_card(tab) == ["She's home!", "2 tosses, and par is 3.", "Play again", "Next room"]
  go_to(tab, "All Five Again")
  toss_all(tab, rooms[11].solution)
  expect win_card(tab)[0] == heading
}

fn scores_without(missing: [Int]) -> Text {
  var best = Map<Text, Int>()
  for index, room in rooms {
    if not missing.has(index) { best[room.title] = 40 }
  }

  json.encode(Progress { best })
}

test "in any room, the finale comes with the twelfth best score, and again only in the last" {
  set_time_limit(2m)
  index = each(0..12)
  other = (index + 5) % 12
  tab = open_tab("/")
  tab.set_frame_rate(10)
  cases: List<(List<Int>, Size, Bool)> = [
    ([index], 0, true),
    ([index], 1, false),
    ([other], 0, false),
    ([index, other], 0, false),
    ([], 0, index == 11),
  ]
  for (missing, shown, is_finale) in cases {
    tab.store(:local, "progress", scores_without(missing))
    come_to_last_toss(tab, rooms[index], shown)
    make_last_toss(tab, rooms[index])
    card = win_card(tab)
    expect (card[0] == heading) == is_finale
    expect card.any(it => it.starts_with("That's every room")) == is_finale
    onward = if is_finale or index == 11 { "Choose a room" } else { "Next room" }
    expect card[card.size - 2..] == ["Play again", onward]
  }
}

test "a helped win isn't the finale, and leaves every score as it was" {
  // The last room has either no score, or one that this win would or wouldn't have beaten.
  var best = Map.of(rooms[..11], room => (room.title, 1))
  if each(none, some(1), some(40)) is some(tosses) { best[rooms[11].title] = tosses }
  tab = open_tab("/")
  tab.store(:local, "progress", json.encode(Progress { best }))
  come_to_last_toss(tab, rooms[11], 1)
  earned = tab.stored(:local, "progress")
  make_last_toss(tab, rooms[11])
  expect win_card(tab) == [
    "She's home, with help!",
    "{rooms[11].solution.size} tosses.",
    "Play again",
    "Choose a room",
  ]
  expect tab.count(css(".victory .stars")) == 0 and tab.stored(:local, "progress") == earned
}

fn win_the_twelfth(tab: BrowserTab) {
  win_in_two(tab)
  expect win_card(tab)[0] == heading
}

test "the finale's card outlasts Show me, and isn't given again for the same score" {
  tab = open_tab("/")
  tab.store(:local, "progress", scores_without([0]))
  tab.set_storage_full(each(false, true))
  win_the_twelfth(tab)
  tab.press("s")
  expect win_card(tab) == [] and becomes_true(20s, () => not win_card(tab).is_empty())
  expect win_card(tab)[0] == heading
  tab.click("Undo")
  toss(tab, 85, 95)
  expect win_card(tab)[0] == "She's home!"
}

test "of two tabs that win the last two rooms at once, one gets the finale" {
  tabs = [open_tab("/"), open_tab("/")]
  tabs[0].store(:local, "progress", scores_without([0, 4]))
  for (tab, room) in [(tabs[0], rooms[0]), (tabs[1], rooms[4])] {
    come_to_last_toss(tab, room, 0)
    helpers.aim(tab, room.solution[1].lean, room.solution[1].strength)
  }

  for tab in tabs { tab.click("Toss") }
  wait(5s)
  expect tabs.map(tab => win_card(tab)[0]).sorted() == ["She's home!", heading]
}

test "a win in a made room is never the finale" {
  tab = open_tab("/")
  tab.store(:local, "progress", scores_without([0]))
  win_the_twelfth(tab)
  helpers.make_my_arch(tab)
  tab.click("Try it")
  win_in_two(tab)
  expect win_card(tab)[0] == "She's home!"
}
