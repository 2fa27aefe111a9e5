import json
import test_tabs { BrowserTab, becomes_true, open_tab, wait }
import ./helpers {
  QuietSpeaker, come_to_last_toss, go_to, make_last_toss, take_over_after, toss, win_card,
  win_first_room,
}
import ./rules/progress { Progress }
import ./speaker { Speaker }

with test_tabs, Speaker = QuietSpeaker {}

const finale = "The whole family is home!"

test "the twelfth best score brings the finale in The Low Arch, and a helped win doesn't" {
  set_time_limit(2m)
  tab = open_tab("/")
  tab.set_frame_rate(10)
  for room in rooms[1..] {
    go_to(tab, room.title)
    for aim in room.solution { toss(tab, aim.lean, aim.strength) }
  }

  expect win_card(tab)[0] == "She's home!"
  go_to(tab, "The Low Arch")
  take_over_after(tab, 1)
  toss(tab, 85, 95)
  expect win_card(tab)[0] == "She's home, with help!"

  tab.click("Play again")
  win_first_room(tab)
  expect win_card(tab) == [
    finale,
    "2 tosses, and par is 3.",
    "That's every room, with 36 of 36 stars.",
    "Play again",
    "Choose a room",
  ]

  tab.click("Play again")
  win_first_room(tab)
  expect win_card(tab) == ["She's home!", "2 tosses, and par is 3.", "Play again", "Next room"]
  go_to(tab, "All Five Again")
  for aim in rooms[11].solution { toss(tab, aim.lean, aim.strength) }
  expect win_card(tab)[0] == finale
}

fn scores_without(missing: [Int]) -> Text {
  var best = Map<Text, Int>()
  for index, room in rooms {
    if not missing.has(index) { best[room.title] = 40 }
  }

  json.encode(Progress { best })
}

test "in any room, the finale comes with the twelfth best score, and again only in the last" {
  set_time_limit(2m)
  index = each(0..12)
  other = (index + 5) % 12
  tab = open_tab("/")
  tab.set_frame_rate(10)
  cases: List<(List<Int>, Size, Bool)> = [
    ([index], 0, true),
    ([index], 1, false),
    ([other], 0, false),
    ([index, other], 0, false),
    ([], 0, index == 11),
  ]
  for (missing, shown, is_finale) in cases {
    tab.store(:local, "progress", scores_without(missing))
    come_to_last_toss(tab, rooms[index], shown)
    make_last_toss(tab, rooms[index])
    card = win_card(tab)
    expect (card[0] == finale) == is_finale
    expect card.any(it => it.starts_with("That's every room")) == is_finale
    onward = if is_finale or index == 11 { "Choose a room" } else { "Next room" }
    expect card[card.size - 2..] == ["Play again", onward]
  }
}

fn win_the_twelfth(tab: BrowserTab) {
  win_first_room(tab)
  expect win_card(tab)[0] == finale
}

test "the finale's card outlasts Show me, and isn't given again for the same score" {
  tab = open_tab("/")
  tab.store(:local, "progress", scores_without([0]))
  tab.set_storage_full(each(false, true))
  win_the_twelfth(tab)
  tab.press("s")
  expect win_card(tab) == [] and becomes_true(20s, () => not win_card(tab).is_empty())
  expect win_card(tab)[0] == finale
  tab.click("Undo")
  toss(tab, 85, 95)
  expect win_card(tab)[0] == "She's home!"
}

test "of two tabs that win the last two rooms at once, one gets the finale" {
  tabs = [open_tab("/"), open_tab("/")]
  tabs[0].store(:local, "progress", scores_without([0, 4]))
  for (tab, room) in [(tabs[0], rooms[0]), (tabs[1], rooms[4])] {
    come_to_last_toss(tab, room, 0)
    helpers.aim(tab, room.solution[1].lean, room.solution[1].strength)
  }

  for tab in tabs { tab.click("Toss") }
  wait(5s)
  expect tabs.map(tab => win_card(tab)[0]).sorted() == ["She's home!", finale]
}

test "a win in a made room is never the finale" {
  tab = open_tab("/")
  tab.store(:local, "progress", scores_without([0]))
  win_the_twelfth(tab)
  helpers.make_my_arch(tab)
  tab.click("Try it")
  win_first_room(tab)
  expect win_card(tab)[0] == "She's home!"
}
