// A plate's tag and a gate's lamps have to be in view. These need a real layout, so they run in
// Chromium.
import test_tabs { BoundingBox, BrowserTab, css, open_tab }
import ../helpers { add_piece, faults, make_room }

with test_tabs

// Animations run by the real clock, so they're turned off.
fn open_still_tab() -> BrowserTab {
  tab = open_tab("/")
  tab.resize(1366, 768)
  tab.set_reduced_motion(true)
  tab
}

const signs = ".weight-tag, .lamp"
const to_be_seen = ".face, .fits-size, .wanted"
const opaque = ".toy, .posts, .grille, .cottage, .bell, .plate, .socket"

fn boxes_of(tab: BrowserTab, parts: Str) -> List<BoundingBox> {
  tab.bounding_boxes(css(":is(.picture, .stage) :is({parts})"))
}

// In an SVG, only what comes later can be drawn over a thing.
fn expect_signs_in_view(tab: BrowserTab, count: Int) {
  picture = tab.bounding_box(css(".picture, .stage"))
  (found, kept_clear) = (boxes_of(tab, signs), boxes_of(tab, to_be_seen))
  in_order = boxes_of(tab, "{signs}, {opaque}")
  expect found.size == count
  for i, sign in found {
    expect picture.x <= sign.x and sign.x + sign.width <= picture.x + picture.width
    expect picture.y <= sign.y and sign.y + sign.height <= picture.y + picture.height
    expect not (found[..i] + kept_clear).any(it => it.overlaps(sign))
    place = in_order.find(sign) else panic("it isn't drawn")
    expect not in_order[place + 1..].any(it => it.overlaps(sign))
  }
}

fn expect_signs_in_workshop_and_play(tab: BrowserTab, count: Int) {
  expect faults(tab) == []
  expect_signs_in_view(tab, count)
  tab.click("Try it")
  expect_signs_in_view(tab, count)
}

test "a shelf over a plate doesn't hide what it needs" {
  set_time_limit(2m)
  tab = open_still_tab()
  make_room(tab, "Mine")
  add_piece(tab, "gate", 800)
  add_piece(tab, "plate", 500, fields: [("Needs", 5)])
  add_piece(tab, "shelf", 380, fields: [("From the floor", 108), ("Height", each(24, 200))])
  expect_signs_in_workshop_and_play(tab, 2)
  expect tab.texts(css(".weight-tag")) == ["NEEDS 5"]
}

test "a gate that's near the ceiling shows all three of its lamps" {
  set_time_limit(2m)
  tab = open_still_tab()
  make_room(tab, "Mine")
  add_piece(tab, "shelf", 600, fields: [("From the floor", 440), ("Height", 20)])
  add_piece(tab, "gate", 650, fields: [("From the floor", 460)])
  for x in [300, 400, 500] { add_piece(tab, "bell", x) }
  expect_signs_in_workshop_and_play(tab, 3)
}
