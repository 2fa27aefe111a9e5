import test_tabs { BrowserTab, becomes_true, css, open_tab, wait }
import ./helpers { QuietSpeaker, aim, card_of, figures, go_to, place_of, toss, win_in_two }
import ./speaker { Speaker }

with test_tabs, Speaker = QuietSpeaker {}

fn start_toss(tab: BrowserTab, lean: Int, strength: Int) {
  aim(tab, lean, strength)
  tab.click("Toss")
  wait(200ms)
}

// She ends with four layers, and the bell rung.
fn ring_the_bell(tab: BrowserTab) {
  go_to(tab, "Dress Up Again")
  for (lean, strength) in [(-15, 95), (-75, 70), (65, 70)] { toss(tab, lean, strength) }
}

// Every gate here stands at 484 when it's shut.
fn is_gate_up(tab: BrowserTab) -> Bool { place_of(tab, ".grille").1 == 348.0 }

test "a reload finds the game as it was, and a won room starts afresh with its best score" {
  tab = open_tab("/")
  toss(tab, 20, 100)
  places = (place_of(tab, ".doll"), place_of(tab, ".shell"))
  tab.reload()
  expect figures(tab) == "4 4 1 3" and (place_of(tab, ".doll"), place_of(tab, ".shell")) == places
  toss(tab, 85, 95)
  expect tab.is_visible("2 tosses, and par is 3.") and tab.count(css(".victory .earned")) == 3
  tab.reload()
  expect figures(tab) == "5 4 0 3" and card_of(tab, 0) == "Best 2, par 3"
}

test "each room keeps its own game, which plays on to a win" {
  tab = open_tab("/")
  ring_the_bell(tab)
  go_to(tab, "Hold the Door")
  toss(tab, 20, 100)
  expect card_of(tab, 5) == "Par 7. Under way, 3 tosses"
  expect card_of(tab, 4) == "Par 4. Under way, 1 toss"

  go_to(tab, "Dress Up Again")
  expect figures(tab) == "4 5 3 7" and tab.count(css(".on .bell")) == 1 and is_gate_up(tab)
  toss(tab, 20, 55)
  expect figures(tab) == "5 5 4 7"
  toss(tab, 40, 90)
  toss(tab, 60, 80)
  expect tab.is_visible("6 tosses, and par is 7.")

  tab.click("Next room")
  go_to(tab, "Hold the Door")
  expect tab.count(css(".on .plate")) == 1 and is_gate_up(tab)
  toss(tab, 70, 100)
  expect tab.is_visible("2 tosses, and par is 4.")
}

test "Next room, and a later visit, find a kept game too" {
  tab = open_tab("/")
  go_to(tab, "Smaller Still")
  toss(tab, -75, 95)
  go_to(tab, "The Low Arch")
  win_in_two(tab)
  tab.click("Next room")
  expect figures(tab) == "4 2 1 5"
  tab.close()
  expect figures(open_tab("/")) == "4 2 1 5"
}

test "Undo goes back to the room's start after a reload, and what's kept follows it" {
  tab = open_tab("/")
  ring_the_bell(tab)
  tab.reload()
  for _ in 0..2 { tab.click("Undo") }
  for _ in 0..2 {
    expect figures(tab) == "4 5 1 7" and tab.count(css(".on .bell")) == 0 and not is_gate_up(tab)
    tab.reload()
  }

  tab.click("Undo")
  expect figures(tab) == "5 5 0 7" and tab.is_disabled("Undo")
}

test "a toss in mid-air and a showing aren't kept, and a restart is" {
  tab = open_tab("/")
  go_to(tab, "Smaller Still")
  toss(tab, -75, 95)
  start_toss(tab, -75, 90)
  tab.reload()
  expect figures(tab) == "4 2 1 5"

  tab.click("Show me")
  expect becomes_true(10s, () => figures(tab) == "3 2 2 5" and tab.count(css(".arc")) == 1)
  go_to(tab, "Drum Roll")
  go_to(tab, "Smaller Still")
  expect figures(tab) == "4 2 1 5" and card_of(tab, 1) == "Par 5. Under way, 1 toss"

  tab.click("Restart")
  tab.reload()
  expect figures(tab) == "5 2 0 5" and card_of(tab, 1) == "Par 5"
}

test "undoing the winning toss makes the game unfinished again, and keeps the score" {
  tab = open_tab("/")
  win_in_two(tab)
  tab.click("Undo")
  tab.reload()
  expect figures(tab) == "4 4 1 3" and card_of(tab, 0) == "Best 2, par 3. Under way, 1 toss"
}

test "leaving before a toss has won earns nothing" {
  tab = open_tab("/")
  toss(tab, 20, 100)
  start_toss(tab, 85, 95)
  go_to(tab, "Drum Roll")
  wait(5s)
  go_to(tab, "The Low Arch")
  wait(5s)
  expect figures(tab) == "4 4 1 3" and card_of(tab, 0) == "Par 3. Under way, 1 toss"
}

test "a kept game that can't be played is dropped, and nothing else is" {
  tab = open_tab("/")
  win_in_two(tab)
  go_to(tab, "Smaller Still")
  toss(tab, -75, 95)
  go_to(tab, "Hold the Door")
  toss(tab, 20, 100)

  // It's cut short, or its toss is too strong, or ends somewhere else, or is followed by a win.
  kept = tab.stored(:local, "game/Hold the Door") else panic("it wasn't kept")
  (part, damaged) = each(
    (`],"shown":0}`, ""),
    (`"strength":100`, `"strength":101`),
    (`"lean":20`, `"lean":0`),
    (`100}`, `100},{"lean":70,"strength":100}`),
  )
  expect kept.contains(part)
  tab.store(:local, "game/Hold the Door", kept.replace(part, damaged))
  tab.reload()
  expect figures(tab) == "5 4 0 4" and tab.is_disabled("Undo") and card_of(tab, 4) == "Par 4"
  go_to(tab, "Smaller Still")
  expect figures(tab) == "4 2 1 5" and card_of(tab, 0) == "Best 2, par 3"
}

test "a browser with no room to save still keeps a game until the page is closed" {
  tab = open_tab("/")
  tab.set_storage_full(true)
  toss(tab, 20, 100)
  go_to(tab, "Drum Roll")
  tab.hide()
  tab.show()
  go_to(tab, "The Low Arch")
  expect figures(tab) == "4 4 1 3"
}

test "tosses that two tabs make at once, in different rooms, are both kept" {
  (first, second) = (open_tab("/"), open_tab("/"))
  go_to(second, "Smaller Still")
  for tab in [first, second] { aim(tab, 0, 100) }
  for tab in [first, second] { tab.click("Toss") }
  wait(5s)
  for tab in [first, second, open_tab("/")] {
    expect card_of(tab, 0) == "Par 3. Under way, 1 toss"
    expect card_of(tab, 1) == "Par 5. Under way, 1 toss"
  }
}

test "a room keeps the game that was played in it last, however the other tab comes back" {
  (first, second) = (open_tab("/"), open_tab("/"))
  toss(first, 20, 100)
  for _ in 0..2 { toss(second, 0, 20) }
  expect figures(first) == "4 4 1 3" and card_of(first, 0) == "Par 3. Under way, 2 tosses"
  if each(false, true) { go_to(first, "Drum Roll") }
  if each(false, true) { first.reload() }
  go_to(first, "The Low Arch")
  expect figures(first) == "5 4 2 3"
}

test "choosing the room that she's in doesn't take back a toss in mid-air" {
  tab = open_tab("/")
  toss(tab, 0, 20)
  start_toss(tab, 20, 100)
  go_to(tab, "The Low Arch")
  wait(5s)
  expect figures(tab) == "4 4 2 3"
}

test "a tab that was frozen while another played finds the newer game" {
  (tab, other) = (open_tab("/"), open_tab("/", browser: "other"))
  go_to(tab, "Drum Roll")
  toss(other, 20, 100)
  tab.hide()
  tab.store(:local, "game/The Low Arch", other.stored(:local, "game/The Low Arch"), is_heard: false)
  tab.show()
  go_to(tab, "The Low Arch")
  expect figures(tab) == "4 4 1 3"
}
