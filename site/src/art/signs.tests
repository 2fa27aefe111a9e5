// A plate's tag and a gate's lamps have to be in view. These need a real layout, so they run in
// Chromium.
import random
import test_tabs { BoundingBox, BrowserTab, css }
import ../helpers { add_piece, make_room, open_still_tab }
import ../making/clutter { draw_cluttered_plan }
import ../making/plan { Plan }
import ../making/samples { at }

with test_tabs

fn open_on_laptop() -> BrowserTab {
  tab = open_still_tab()
  tab.resize(1366, 768)
  tab
}

const signs = ".weight-tag, .lamp"
const to_be_seen = ".face, .fits-size, .wanted"
const opaque = ".toy, .posts, .grille, .cottage, .bell, .plate, .socket"

fn boxes_of(tab: BrowserTab, parts: Str) -> List<BoundingBox> {
  tab.bounding_boxes(css(":is(.picture, .stage) :is({parts})"))
}

// In an SVG, only what comes later can be drawn over a thing.
fn expect_signs_in_view(tab: BrowserTab, count: Int) {
  picture = tab.bounding_box(css(".picture, .stage"))
  (found, kept_clear) = (boxes_of(tab, signs), boxes_of(tab, to_be_seen))
  in_order = boxes_of(tab, "{signs}, {opaque}")
  expect found.size == count
  for i, sign in found {
    expect picture.x <= sign.x and sign.x + sign.width <= picture.x + picture.width
    expect picture.y <= sign.y and sign.y + sign.height <= picture.y + picture.height
    expect not (found[..i] + kept_clear).any(it => it.overlaps(sign))
    place = in_order.find(sign) else panic("it isn't drawn")
    expect not in_order[place + 1..].any(it => it.overlaps(sign))
  }
}

fn expect_signs_in_workshop_and_play(tab: BrowserTab, count: Int) {
  expect helpers.faults(tab) == []
  expect_signs_in_view(tab, count)
  tab.click("Try it")
  expect_signs_in_view(tab, count)
}

test "a shelf over a plate doesn't hide what it needs" {
  set_time_limit(2m)
  tab = open_on_laptop()
  make_room(tab, "Mine")
  add_piece(tab, "gate", 800)
  add_piece(tab, "plate", 500, fields: [("Needs", 5)])
  add_piece(tab, "shelf", 380, fields: [("From the floor", 108), ("Height", each(24, 200))])
  expect_signs_in_workshop_and_play(tab, 2)
  expect tab.texts(css(".weight-tag")) == ["NEEDS 5"]
}

test "a gate that's near the ceiling shows all three of its lamps" {
  set_time_limit(2m)
  tab = open_on_laptop()
  make_room(tab, "Mine")
  add_piece(tab, "shelf", 600, fields: [("From the floor", 440), ("Height", 20)])
  add_piece(tab, "gate", 650, fields: [("From the floor", 460)])
  for x in [300, 400, 500] { add_piece(tab, "bell", x) }
  expect_signs_in_workshop_and_play(tab, 3)
}

test "in any room that keeps the rules, every tag and lamp is in view, and so is her face" {
  set_time_limit(2m)
  var rng = random.new(u64(each(0..6)))
  tab = open_on_laptop()
  for _ in 0..4 {
    plan = draw_cluttered_plan(edit rng)
    helpers.store_room(tab, "a", "Clutter", plan)
    tab.store(:session, "workshop", "a")
    tab.reload()
    lamps = plan.pieces.count(it => it.is_switch())
    tags = plan.pieces.count(it => it.kind is :plate(needs, _) and needs > 1)
    expect_signs_in_workshop_and_play(tab, lamps + tags)
  }
}

// There's no room for the tag in the well, or near it, so it goes across the books on each side.
const narrow_well = Plan {
  pieces: [
    at(:doll, 350, y: 308),
    at(:cottage(4), 1050),
    at(:gate, 800),
    at(:plate(5, 0), 500),
    at(:toy(:books, 200, 300), 248, y: 8),
    at(:toy(:shelf, 104, 42), 448, y: 8),
    at(:toy(:books, 200, 300), 552, y: 8),
  ],
}

test "a tag that's on toys doesn't cover her face when she comes to rest there" {
  set_time_limit(2m)
  tab = open_on_laptop()
  helpers.store_room(tab, "a", "Well", narrow_well)
  helpers.go_to(tab, "Well")
  expect_signs_in_view(tab, 2)
  helpers.toss(tab, 20, 70)
  (face, tag) = (tab.bounding_box(css(".doll .face")), tab.bounding_box(css(".weight-tag")))
  expect face.overlaps(tag) and boxes_of(tab, ".doll .face, .weight-tag") == [tag, face]
}
