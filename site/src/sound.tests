import test_tabs { BrowserTab, becomes_true, css, open_tab, wait }
import ./helpers { QuietSpeaker, aim, go_to, toss_all, win_in_two }
import ./rooms/all { rooms }

with test_tabs, Speaker = QuietSpeaker {}

// The pitch of each tone so far.
fn heard() -> List<F64> { Speaker.play.calls.map(call => call.args.tone.pitch) }

test "a toss, a knock, a catch and a miss each have their sound" {
  tab = open_tab("/")
  expect heard().is_empty()

  // The toss of size 5, the pop that leaves size 4, and then her bounces.
  helpers.toss(tab, 0, 100)
  expect heard()[..4] == [261.65, 240.0, 587.3, 587.3]

  caught = heard().size
  helpers.toss(tab, 0, 50)
  expect heard()[caught..] == [293.65, 523.3 * 1.5, 523.3]

  helpers.toss(tab, 0, 100)
  missed = heard().size
  helpers.toss(tab, 0, 100)

  // She lands, and pops, between the two notes of the miss.
  expect heard()[missed..][..5] == [293.65, 233.1, 240.0, 659.3, 220.0]
}

test "a plate clicks, a bell rings and a win has its fanfare, once each" {
  (index, pitch) = each((4, 1400.0), (5, 2637.0), (0, 1046.5))
  room = rooms[index]
  tab = open_tab("/")
  go_to(tab, room.title)
  toss_all(tab, room.solution)
  expect heard().count(it => it == pitch) == 1
}

fn switch_sound(tab: BrowserTab, is_by_key: Bool) {
  if is_by_key { tab.press("m") } else { tab.click("Sound") }
}

test "nothing is heard while the sound is off, even after a reload, until it's put back on" {
  is_by_key = each(false, true)
  tab = open_tab("/")
  switch_sound(tab, is_by_key)
  win_in_two(tab)
  expect tab.is_visible("She's home!") and heard().is_empty()
  tab.reload()
  helpers.toss(tab, 0, 100)
  expect heard().is_empty()
  switch_sound(tab, is_by_key)
  helpers.toss(tab, 0, 50)
  expect heard().size == 3
}

test "muting in mid-air silences the landing, even from another tab" {
  (tab, other) = (open_tab("/"), open_tab("/"))
  aim(tab, 0, 100)
  tab.click("Toss")
  wait(200ms)
  each(tab, other).click("Sound")
  wait(5s)
  expect helpers.layers(tab) == "4" and heard() == [261.65]
}

test "muting during the fanfare stops the notes that are still to come" {
  tab = open_tab("/")
  helpers.toss(tab, 20, 100)
  aim(tab, 85, 95)
  tab.click("Toss")
  expect becomes_true(5s, () => tab.is_visible("She's home!"))
  tab.press("m")
  wait(2s)
  expect heard().has(523.3) and not heard().has(1046.5)
}

test "coming back to a game makes no sound and no sparks" {
  tab = open_tab("/")
  go_to(tab, "Dress Up Again")
  toss_all(tab, rooms[5].solution[..2])
  tones = heard().size
  go_to(tab, "Drum Roll")
  go_to(tab, "Dress Up Again")
  if each(false, true) { tab.reload() }
  expect helpers.layers(tab) == "4" and tab.count(css(".burst")) == 0
  wait(2s)
  expect heard().size == tones
}
