import test_tabs { BrowserTab, css, open_tab }
import ../helpers
import ../making/design { Design }
import ../making/samples { at, floor_with, in_two, my_arch, won }

with test_tabs

// Its words are as long as they can be, and it has a par, so every button shows.
fn open_wordy_room() -> BrowserTab {
  design = Design { title: "W".repeat(40), tip: "w".repeat(120), plan: my_arch() }
  tab = open_tab("/")
  helpers.store_won_room(tab, won(design, in_two))
  helpers.go_to_card(tab, 12)
  tab
}

fn expect_a_fit_in_any_window(tab: BrowserTab, parts: Str) {
  for (width, height) in helpers.windows[..] + [(320, 568), (740, 513), (1024, 768)] {
    tab.resize(width, height)
    helpers.expect_nothing_covered(tab, parts)
  }
}

test "a made room's page and its workshop fit any window, with nothing covered" {
  set_time_limit(2m)
  tab = open_wordy_room()
  expect_a_fit_in_any_window(tab, "hgroup, .scoreboard, button, label, .stage, .tip")
  tab.click("Build")
  expect_a_fit_in_any_window(tab, "hgroup, button, label, .picture, .verdict-line")
  tab.resize(320, 568)
  tab.click("Rooms")
  expect not tab.overflows_horizontally(css("dialog"))
}

test "on a laptop, the picture, the pieces and Try it are all in view" {
  set_time_limit(2m)
  tab = open_wordy_room()
  tab.resize(1366, 650)
  tab.click("Build")
  for part in [css(".picture"), "Add bell", "Try it", "Title"] {
    box = tab.bounding_box(part)
    expect box.y >= 0.0 and box.y + box.height <= 650.0
  }
}

test "the smallest toys, and pieces up against the ceiling, are drawn inside the room" {
  tab = open_tab("/")
  helpers.store_room(tab, "a", "Tight", floor_with([
    at(:toy(:cushion, 1, 1), 0),
    at(:toy(:shelf, 400, 2), 300, y: 537),
    at(:arch(1), 300, y: 539),
    at(:plate(5, 0), 500, y: 539),
    at(:gate, 720),
  ]))
  helpers.go_to(tab, "Tight")
  expect tab.count(css(".toy [width^='-'], .toy [height^='-']")) == 0
  expect tab.attribute(css(".weight-tag rect"), "y") == "-81"
}

test "random clicks and keys never break the workshop" {
  set_time_limit(2m)
  tab = open_wordy_room()
  tab.click("Build")
  tab.run_random_steps(80)
}
