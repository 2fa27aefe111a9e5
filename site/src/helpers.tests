import json
import test_tabs { BrowserTab, becomes_true, css, open_tab, wait }
import ./making/design { Title }
import ./making/link { link_text }
import ./making/own_room { OwnRoom }
import ./making/plan { Plan }
import ./making/samples { in_two, titled }
import ./rooms/kit { Room }
import ./rules/aim { Aim }
import ./rules/kept { Kept, replay }
import ./speaker { Speaker, Tone }

// With this for a speaker, a test can stay in the simulated browser, which is much quicker.
pub data QuietSpeaker {}

pub QuietSpeaker is Speaker {
  fn play(self, _tone: Tone) {}
}

// Sets the sliders, presses Toss, and waits for everything to stop.
pub fn toss(tab: BrowserTab, lean: Int, strength: Int) {
  aim(tab, lean, strength)
  tab.click("Toss")
  wait(5s)
}

pub fn aim(tab: BrowserTab, lean: Int, strength: Int) {
  tab.type("Lean", "{lean}")
  tab.type("Strength", "{strength}")
}

pub fn layers(tab: BrowserTab) -> Text { tab.texts(css(".doll .numeral")).join(" ") }

// Where an element is drawn, to the nearest unit. Its transform is "translate(X Y)".
pub fn place_of(tab: BrowserTab, selector: Str) -> (F64, F64) {
  transform = tab.attribute(css(selector), "transform") else panic("it has no transform")
  numbers = transform.replace("translate(", "").replace(")", "").split(' ').list()
  [x, y] = numbers.filter_map(it => it.to_float()) else { panic("its transform has another form") }
  (x.round(), y.round())
}

// What she's wearing, what the exit wants, the tosses so far, "Helped" if they were, and par.
pub fn figures(tab: BrowserTab) -> Text { tab.texts(css(".scoreboard dd")).join(" ") }

pub fn tip(tab: BrowserTab) -> Text { tab.texts(css(".tip")).join(" ") }

// The words and buttons on the card for a win.
pub fn win_card(tab: BrowserTab) -> List<Text> { tab.texts(css(".victory :is(h2, p, button)")) }

pub fn toss_all(tab: BrowserTab, aims: [Aim]) {
  for step in aims { toss(tab, step.lean, step.strength) }
}

// The same two tosses win The Low Arch and My Arch.
pub fn win_in_two(tab: BrowserTab) { toss_all(tab, in_two) }

// Waits until Show me's game has this many tosses, and the last has finished or is in the air.
pub fn watch(tab: BrowserTab, tosses: Int, in_air: Bool = false) {
  expect becomes_true(
    1m,
    () => tab.texts(css(".tosses dd")) == ["{tosses}"]
      and (tab.count(css(".verdict")) == 0) == in_air,
  )
}

pub fn take_over_after(tab: BrowserTab, tosses: Int) {
  tab.click("Show me")
  watch(tab, tosses)
  tab.click("Take over")
}

pub fn go_to(tab: BrowserTab, room: Str) {
  tab.click("Rooms")
  tab.click(room)
}

// It needs only the last toss of the room's solution, and its first `shown` were Show me's.
pub fn come_to_last_toss(tab: BrowserTab, room: Room, shown: Size) {
  game = replay(room.layout, room.solution[..room.solution.size - 1], shown: shown)
    else panic("it's won too soon")
  tab.store(:local, "game/{room.title}", Kept.of(game).map(it => json.encode(it)))
  go_to(tab, room.title)
}

pub fn make_last_toss(tab: BrowserTab, room: Room) {
  aim = room.solution[room.solution.size - 1]
  toss(tab, aim.lean, aim.strength)
}

// What a room's card says below its title.
pub fn card_of(tab: BrowserTab, index: Int) -> Text {
  tab.click("Rooms")
  words = tab.texts(css("#score-{index}, #under-way-{index}")).join(". ")
  tab.click("Close")
  words
}

// Puts a room straight into Your rooms, which is much quicker than building it.
pub fn store_room(tab: BrowserTab, id: Str, title: Title, plan: Plan) {
  added_at = tab.stored_keys(:local).count(key => key.starts_with("room/"))
  tab.store(:local, "room/{id}", OwnRoom(titled(title, plan), added_at).saved_text())
}

// Its id is "a", so it replaces any room that has that one.
pub fn store_won_room(tab: BrowserTab, room: OwnRoom) {
  tab.store(:local, "room/a", room.saved_text())
}

// The address on this site that the room's link leads to.
pub fn address_of(room: OwnRoom) -> Text { "/#room={link_text(room) else panic("it has no link")}" }

// Copies the link of a room on the screen, and returns its address on this site.
pub fn copy_link(tab: BrowserTab, button: Str = "Copy link") -> Text {
  tab.click(button)
  link = tab.value("Link")
  expect tab.copied() == link and link.starts_with("http")
  tab.press("escape")
  "/#{link.cut('#').1 else ""}"
}

// Your rooms' cards come after the twelve's, and may share their titles.
pub fn go_to_card(tab: BrowserTab, index: Int) {
  tab.click("Rooms")
  tab.click(css(".room:has(#score-{index})"))
}

pub fn own_titles(tab: BrowserTab) -> List<Text> {
  tab.click("Rooms")
  titles = tab.texts(css("#your-rooms strong"))
  tab.click("Close")
  titles
}

pub fn delete_room(tab: BrowserTab, title: Str) {
  tab.click("Rooms")
  tab.click("Delete {title}")
  tab.click("Delete")
  tab.click("Close")
}

// `source` is an option of "Start from".
pub fn make_room(tab: BrowserTab, title: Str, source: Str = "A bare floor") {
  tab.click("Rooms")
  tab.type("Start from", source)
  tab.click("Make a room")
  tab.type("Title", title)
}

// Types each field of the piece that's chosen in the workshop.
pub fn set_fields(tab: BrowserTab, fields: [(Str, Int)]) {
  for (label, amount) in fields { tab.type(label, "{amount}") }
}

pub fn move_piece(tab: BrowserTab, piece: Str, x: Int) {
  tab.type("Piece", piece)
  tab.type("From the left", "{x}")
}

pub fn add_piece(tab: BrowserTab, name: Str, x: Int, fields: [(Str, Int)] = []) {
  tab.click("Add {name}")
  tab.type("From the left", "{x}")
  set_fields(tab, fields)
}

// Where the workshop says that a piece is.
pub fn place_in_plan(tab: BrowserTab, piece: Str) -> Text {
  tab.type("Piece", piece)
  "{tab.value("From the left")} {tab.value("From the floor")}"
}

pub fn faults(tab: BrowserTab) -> List<Text> { tab.texts(css(".fault")) }

// It's left open in the workshop.
pub fn make_my_arch(tab: BrowserTab) {
  make_room(tab, "My Arch")
  move_piece(tab, "Cottage", 950)
  add_piece(tab, "arch", 600)
}

// Tries the room that's open in the workshop, wins it as My Arch is won, and comes back.
pub fn win_and_build(tab: BrowserTab) {
  tab.click("Try it")
  win_in_two(tab)
  tab.click("Back to building")
}

// Animations run by the real clock, so they're turned off.
pub fn open_still_tab() -> BrowserTab {
  tab = open_tab("/")
  tab.set_reduced_motion(true)
  tab
}

// None of the parts covers another, and the page doesn't scroll sideways.
pub fn expect_nothing_covered(tab: BrowserTab, parts: Str) {
  boxes = tab.bounding_boxes(css(parts))
  for i, box in boxes { expect not boxes[..i].any(other => other.overlaps(box)) }
  expect not tab.overflows_horizontally(css("html"))
}

// A laptop, a phone either way up, and the laptop at 200% zoom.
pub const windows = [(1366, 650), (390, 760), (844, 390), (667, 375), (683, 325)]
