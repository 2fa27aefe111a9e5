import test_tabs { open_tab }
import ./helpers { QuietSpeaker, go_to, take_over_after, toss, win_card, win_first_room }
import ./speaker { Speaker }

with test_tabs, Speaker = QuietSpeaker {}

const finale = "The whole family is home!"

test "the twelfth best score brings the finale in The Low Arch, and a helped win doesn't" {
  set_time_limit(2m)
  tab = open_tab("/")
  tab.set_frame_rate(10)
  for room in rooms[1..] {
    go_to(tab, room.title)
    for aim in room.solution { toss(tab, aim.lean, aim.strength) }
  }

  expect win_card(tab)[0] == "She's home!"
  go_to(tab, "The Low Arch")
  take_over_after(tab, 1)
  toss(tab, 85, 95)
  expect win_card(tab)[0] == "She's home, with help!"

  tab.click("Play again")
  win_first_room(tab)
  expect win_card(tab) == [
    finale,
    "2 tosses, and par is 3.",
    "That's every room, with 36 of 36 stars.",
    "Play again",
    "Choose a room",
  ]

  tab.click("Play again")
  win_first_room(tab)
  expect win_card(tab) == ["She's home!", "2 tosses, and par is 3.", "Play again", "Next room"]
  go_to(tab, "All Five Again")
  for aim in rooms[11].solution { toss(tab, aim.lean, aim.strength) }
  expect win_card(tab)[0] == finale
}
