import test_tabs { BrowserTab, css, open_tab, wait }
import ./helpers { aim, go_to }

with test_tabs

// The words that are shown during a toss, in the order that they first appear.
fn words_during(tab: BrowserTab, lean: Int, strength: Int) -> List<Text> {
  var seen = List<Text>()
  aim(tab, lean, strength)
  tab.click("Toss")
  for _ in 0..16 {
    wait(250ms)
    for words in tab.texts(css(".words")) {
      if not seen.has(words) { seen.push(words) }
    }
  }

  expect tab.count(css(".burst")) == 0
  seen
}

test "knocks, catches and misses each get a word, which then goes away" {
  tab = open_tab("/")
  expect words_during(tab, 0, 100) == ["Pop!"]
  expect words_during(tab, 0, 50) == ["Snug!"]
  expect words_during(tab, 0, 100) == ["Pop!"]
  expect words_during(tab, 0, 100) == ["Too fast", "Pop!"]
}

test "a shell that's two sizes larger says that it's too big" {
  tab = open_tab("/")
  _ = words_during(tab, 0, 100)
  _ = words_during(tab, 10, 100)
  expect words_during(tab, -40, 70) == ["Too big for her"]
}

test "a bell rings, lights its lamp and stays lit" {
  tab = open_tab("/")
  go_to(tab, "Dress Up Again")
  _ = words_during(tab, -15, 95)
  expect tab.count(css(".on .lamp")) == 0
  expect words_during(tab, -75, 70) == ["Ding!"]
  _ = words_during(tab, 65, 70)
  expect tab.count(css(".on .lamp")) == 1

  // The doorway's top is at 484, and the gate has risen by its own height of 136.
  expect helpers.place_of(tab, ".grille") == (860.0, 348.0)
}

test "the sound stays off after a reload" {
  tab = open_tab("/")
  expect tab.attribute("Sound", "aria-pressed") == "true"
  tab.click("Sound")
  tab.reload()
  expect tab.attribute("Sound", "aria-pressed") == "false"
}
