import test_tabs { css, open_tab, wait }
import ./helpers { figures, toss, win_in_two }

with test_tabs

test "the arrows aim in fives, or in ones with Shift, and Space tosses" {
  tab = open_tab("/")
  for key in ["left", "left", "left", "up", "up", "up", "up", "up", "shift+down", "shift+right"] {
    tab.press(key)
  }

  expect tab.texts(css(".reading")) == ["21°", "99%"]
  tab.press("space")
  wait(4s)
  expect figures(tab) == "4 4 1 3"
}

test "Space tosses with nothing focused, and Z and R take tosses back" {
  tab = open_tab("/")
  for _ in 0..2 {
    tab.press("space")
    wait(3s)
  }

  expect figures(tab) == "5 4 2 3"
  tab.press("z")
  expect figures(tab) == "5 4 1 3"
  tab.press("r")
  expect figures(tab) == "5 4 0 3"
}

test "Space on a button presses only that button, until an arrow aims again" {
  tab = open_tab("/")
  for _ in 0..3 { toss(tab, 0, 20) }
  tab.click("Undo")
  tab.press("space")
  expect figures(tab) == "5 4 1 3"
  tab.press("up")
  tab.press("space")
  expect figures(tab) == "5 4 2 3"
}

test "a slider keeps its own arrows, and Space tosses from it" {
  tab = open_tab("/")
  tab.press_in("Strength", "right")
  expect tab.texts(css(".reading")) == ["35°", "81%"]
  tab.press("space")
  expect figures(tab) == "5 4 1 3"
}

test "Space goes on to the next room, and then tosses there" {
  tab = open_tab("/")
  win_in_two(tab)
  tab.press("space")
  expect figures(tab) == "5 2 0 5"
  tab.press("space")
  expect figures(tab) == "5 2 1 5"
}

test "keys don't reach the game while the help is open" {
  tab = open_tab("/")
  toss(tab, 0, 20)
  tab.click("How to play")
  expect tab.is_visible("Lean left")
  tab.press("z")
  tab.press("escape")
  expect not tab.is_visible("Lean left") and figures(tab) == "5 4 1 3"
}

test "keys can't toss, aim or restart during a showing" {
  tab = open_tab("/")
  toss(tab, 0, 20)
  tab.press("s")
  for key in ["left", "space", "z", "r"] { tab.press(key) }
  expect figures(tab) == "5 4 0 3" and tab.texts(css(".reading")) == ["20°", "100%"]
  tab.press("s")
  expect figures(tab) == "5 4 1 3"
}

test "a key that's held down undoes only one toss, but goes on aiming" {
  tab = open_tab("/")
  for _ in 0..3 { toss(tab, 0, 20) }
  for key in ["z", "up"] {
    tab.key_down(key)
    tab.key_repeat(key)
    tab.key_up(key)
  }

  expect figures(tab) == "5 4 2 3" and tab.texts(css(".reading")) == ["0°", "30%"]
}

test "in a short window, Space tosses after a room has been chosen by the keys" {
  tab = open_tab("/")
  tab.resize(683, 325)
  tab.press_in("Rooms", "enter")
  tab.press_in("Smaller Still", "enter")
  tab.press("up")
  tab.press("space")
  expect figures(tab) == "5 2 1 5"
}

test "in any window, and from any button, an arrow and then Space tosses her" {
  set_time_limit(2m)
  (width, height) = helpers.windows[each(0..helpers.windows.size)]
  tab = open_tab("/")
  tab.resize(width, height)
  tab.set_frame_rate(10)
  for before, button in ["Rooms", "Sound", "How to play", "Show me", "Undo", "Restart"] {
    tab.focus(button)
    tab.press("left")
    tab.press("space")
    wait(3s)
    expect figures(tab) == "5 4 {before + 1} 3"
  }
}

test "Space that's held down on a slider tosses her once" {
  tab = open_tab("/")
  tab.type("Strength", "20")
  tab.focus("Strength")
  tab.key_down("space")
  wait(2s)
  tab.key_repeat("space")
  tab.key_up("space")
  expect figures(tab) == "5 4 1 3"
}

test "a held key tosses her once, wherever the focus is, and doesn't skip the card if she wins" {
  set_time_limit(2m)
  (control, key) =
    each(("Lean", "space"), ("Strength", "space"), ("Toss", "space"), ("Toss", "enter"))

  tab = open_tab("/")
  tab.set_frame_rate(10)
  for before, (lean, strength) in [(20, 100), (85, 95)] {
    helpers.aim(tab, lean, strength)
    tab.focus(control)
    tab.key_down(key)
    for _ in 0..2 {
      wait(3s)
      tab.key_repeat(key)
    }

    tab.key_up(key)
    wait(3s)
    expect figures(tab) == "4 4 {before + 1} 3"
  }

  expect tab.is_visible("She's home!")
}
