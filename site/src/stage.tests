// What mustn't be covered in the picture. These need a real layout, so they run in Chromium.
import json
import random
import test_tabs { BrowserTab, becomes_true, css, open_tab }
import ./helpers { layers, open_still_tab, toss }
import ./rooms/all { rooms }
import ./rooms/kit { Room }
import ./rules/aim { Aim }
import ./rules/game { Game }
import ./rules/kept { Kept, replay }

with test_tabs

// In an SVG, only what comes after her can be drawn over her.
fn is_face_in_view(tab: BrowserTab) -> Bool {
  face = tab.bounding_box(css(".doll .face"))
  later = tab.bounding_boxes(css(".doll ~ g :is(path, rect, circle, ellipse, line, text)"))
  not later.any(box => box.overlaps(face))
}

test "the baby's face shows among four nested shells, and so does the next size's" {
  set_time_limit(2m)
  tab = open_still_tab()
  for _ in 0..4 { toss(tab, 0, 100) }
  expect layers(tab) == "1" and tab.count(css(".shell")) == 4 and is_face_in_view(tab)
  toss(tab, 0, 30)
  expect layers(tab) == "2" and is_face_in_view(tab)
}

// Puts the page straight into a game, which is much quicker than playing up to it.
fn show(tab: BrowserTab, room: Room, game: Game) {
  tab.store(:local, "progress", json.fill(`{"last_room": ?}`, room.title))
  tab.store(:local, "game/{room.title}", Kept.of(game).map(it => json.encode(it)))
  tab.reload()
  par = room.par else panic("it has no par")
  expect helpers.figures(tab) == "{game.doll.layers()} {game.exit.wanted} {game.tosses} {par}"
}

// Draws games until she rests at this size with a shell close by. They leave the solution at any
// stage, and their tosses are steep, so that she comes down among her shells.
fn draw_among_shells(room: Room, size: Int, edit rng: random.Rng) -> Game {
  loop {
    var aims: List<Aim> = room.solution[..rng.below(room.solution.size)]
    for _ in 0..=rng.below(5) {
      aims.push(Aim { lean: rng.below(9) - 4, strength: 70 + rng.below(31) })
    }

    game = replay(room.layout, aims) else continue
    doll = game.doll
    is_close = doll.nest.loose.any(it => (it.body.position - doll.body.position).length() < 60.0)
    if doll.layers() == size and is_close { return game }
  }
}

test "nothing is drawn over her face when she rests among shells, in any room and at any size" {
  set_time_limit(2m)
  index = each(0..rooms.size)
  var rng = random.new(u64(index))
  tab = open_still_tab()
  for size in 1..=4 {
    show(tab, rooms[index], draw_among_shells(rooms[index], size, edit rng))

    // The first arc ends where she is, and the second goes through her face.
    for (lean, strength) in [(0, 10), (rng.below(21) - 10, 40)] {
      helpers.aim(tab, lean, strength)
      expect is_face_in_view(tab)
    }
  }
}

// A laptop, and a phone, where the words are drawn larger.
const windows = [(1366, 768), (390, 760)]

fn expect_words_in_the_clear(tab: BrowserTab) {
  words = tab.bounding_box(css(".verdict"))
  for box in tab.bounding_boxes(css(".fits-size, .weight-tag, .wanted, .doll .face")) {
    expect not words.overlaps(box)
  }

  stage = tab.bounding_box(css(".stage"))
  expect stage.x <= words.x and words.x + words.width <= stage.x + stage.width
  expect stage.y <= words.y and words.y + words.height <= stage.y + stage.height

  // They're within an eighth of the picture's width of the doll that's drawn at the arc's end.
  ghost = tab.bounding_box(css(".ghost-doll"))
  across = max(words.x - ghost.x - ghost.width, ghost.x - words.x - words.width)
  down = max(words.y - ghost.y - ghost.height, ghost.y - words.y - words.height)
  expect max(across, down) < stage.width / 8.0
}

test "the arc's words are clear of the arch's number, and of her face" {
  set_time_limit(2m)
  tab = open_still_tab()
  toss(tab, 25, 100)
  helpers.aim(tab, 30, 100)
  for (width, height) in windows {
    tab.resize(width, height)
    expect tab.texts(css(".verdict")) == ["Knocks off shell 4"]
    expect_words_in_the_clear(tab)
    expect not tab.bounding_box(css(".doll .face")).overlaps(tab.bounding_box(css(".fits-size")))
  }
}

test "in every room, the arc's words are inside the picture, near its end, and cover nothing" {
  set_time_limit(2m)
  index = each(0..rooms.size)
  room = rooms[index]
  var rng = random.new(u64(index))
  tab = open_still_tab()
  for (width, height) in windows {
    tab.resize(width, height)

    // The last toss of a solution ends at the cottage, and the others by the plates and the arches.
    for stage in [rng.below(room.solution.size - 1), room.solution.size - 1] {
      show(tab, room, replay(room.layout, room.solution[..stage]) else panic("it has won already"))
      drawn =
        List.filled_by(3, _ => Aim { lean: rng.below(181) - 90, strength: 10 + rng.below(91) })
      for step in [room.solution[stage]] + drawn {
        helpers.aim(tab, step.lean, step.strength)
        expect_words_in_the_clear(tab)
      }
    }
  }
}

test "the arc's words are drawn larger while the window is a phone's" {
  tab = open_tab("/")
  for (width, size) in [(1366, "23px"), (390, "34px"), (1366, "23px")] {
    tab.resize(width, 760)
    expect becomes_true(1s, () => (tab.attribute(css(".verdict"), "style") else "").contains(size))
  }
}
