import test_tabs { BrowserTab, becomes_true, css, open_tab, wait }
import ./helpers {
  QuietSpeaker, add_piece, aim, card_of, delete_room, faults, figures, go_to, go_to_card,
  make_my_arch, make_room, move_piece, own_titles, place_in_plan, place_of, set_fields, tip, toss,
  toss_all, win_in_two,
}
import ./rooms/all { rooms }
import ./speaker { Speaker }

with test_tabs, Speaker = QuietSpeaker {}

test "a made room outlasts a reload, and winning it sets its par and what Show me plays" {
  tab = open_tab("/")
  make_my_arch(tab)
  tab.reload()
  expect ["Doll", "Cottage", "Arch"].map(it => place_in_plan(tab, it))
    == ["150 0", "950 0", "600 0"]
  expect tab.value("Fits") == "4" and card_of(tab, 12) == "No par yet"
  tab.click("Try it")
  expect figures(tab) == "5 4 0 –" and not tab.is_visible("Show me")
  toss(tab, 0, 30)
  win_in_two(tab)
  expect figures(tab) == "4 4 3 3"
  tab.click("Play again")
  win_in_two(tab)
  expect figures(tab) == "4 4 2 2"

  tab.click("Show me")
  expect tab.texts(css(".reading")) == ["20°", "100%"]
  expect becomes_true(10s, () => tab.count(css(".doll.home")) == 1)
  expect figures(tab) == "4 4 2 2" and tab.texts(css(".reading")) == ["85°", "95%"]
  wait(3s)
  tab.click("Back to building")
  tab.click("Rooms")
  expect tab.is_visible("0 of 36 stars")
}

test "a new title drops nothing, a moved arch drops everything, and Undo brings it all back" {
  tab = open_tab("/")
  make_my_arch(tab)
  tab.click("Try it")
  win_in_two(tab)
  tab.click("Play again")
  toss(tab, 20, 100)
  tab.click("Build")
  tab.type("Title", "Ours")
  tab.type("Tip", "Go high.")
  expect own_titles(tab) == ["Ours"] and card_of(tab, 12) == "Best 2, par 2. Under way, 1 toss"
  move_piece(tab, "Arch", 700)
  expect card_of(tab, 12) == "No par yet"
  tab.click("Try it")
  toss(tab, 0, 20)
  expect figures(tab) == "5 4 1 –" and tip(tab) == "Go high."
  tab.click("Build")
  tab.click("Undo")
  tab.reload()
  expect card_of(tab, 12) == "Best 2, par 2. Under way, 1 toss" and tab.is_disabled("Undo")
  tab.click("Try it")
  expect figures(tab) == "4 4 1 2"
}

test "a copy starts afresh, and never touches the room that it's named after" {
  tab = open_tab("/")
  go_to(tab, "Hold the Door")
  toss(tab, 20, 100)
  make_room(tab, "Hold the Door", source: "5. Hold the Door")
  tab.click("Try it")
  expect figures(tab) == "5 4 0 –"
  toss(tab, 20, 100)
  toss(tab, 70, 100)
  expect card_of(tab, 12) == "Best 2, par 2" and card_of(tab, 4) == "Par 4. Under way, 1 toss"
  delete_room(tab, "Hold the Door")
  expect own_titles(tab) == [] and card_of(tab, 4) == "Par 4. Under way, 1 toss"
}

test "a copy of each of the twelve can be tried as it is, and is won by the original's tosses" {
  set_time_limit(2m)
  index = each(0..rooms.size)
  tab = open_tab("/")
  tab.set_frame_rate(10)
  make_room(tab, "Mine", source: "{index + 1}. {rooms[index].title}")
  tab.click("Try it")
  toss_all(tab, rooms[index].solution)
  count = rooms[index].solution.size
  expect tab.is_visible("{count} tosses, and par is {count}.") and tab.is_visible("She's home!")
}

test "a copy of a room that has been won has to be won afresh" {
  tab = open_tab("/")
  make_my_arch(tab)
  tab.click("Try it")
  win_in_two(tab)
  tab.click("Rooms")
  tab.type("Start from", "My Arch")
  tab.click("Make a room")
  expect own_titles(tab) == ["My Arch", "Copy of My Arch"] and place_in_plan(tab, "Arch") == "600 0"
  expect card_of(tab, 12) == "Best 2, par 2" and card_of(tab, 13) == "No par yet"
}

test "a gate needs a switch, and lifts when its plate and its bell are both on" {
  tab = open_tab("/")
  make_room(tab, "A Gate")
  move_piece(tab, "Cottage", 950)
  add_piece(tab, "gate", 700)
  expect faults(tab) == ["Gate: Has no switch. Add a plate or a bell."]
    and tab.is_disabled("Try it")
  add_piece(tab, "plate", 400, fields: [("Needs", 5)])
  add_piece(tab, "bell", 540, fields: [("From the floor", 200)])
  tab.click("Try it")
  toss(tab, 20, 100)
  expect tab.count(css(".on .plate")) == 1 and tab.texts(css(".weight-tag")) == ["NEEDS 5"]
  expect tab.texts(css(".shell .numeral")) == ["5"] and place_of(tab, ".grille") == (700.0, 484.0)
  toss(tab, 0, 70)
  expect tab.count(css(".on .bell")) == 1 and place_of(tab, ".grille") == (700.0, 348.0)
  toss(tab, 85, 95)
  expect tab.is_visible("3 tosses, and par is 3.")
}

test "a broken room is kept, with its marks, and can't be tried until it's mended" {
  tab = open_tab("/")
  make_my_arch(tab)
  add_piece(tab, "cubes", 130)
  for _ in 0..2 {
    expect faults(tab) == ["Doll: Overlaps the cubes.", "Cubes: Overlaps her."]
    expect tab.count(css(".marked")) == 2 and tab.is_disabled("Try it")
    tab.reload()
  }

  go_to(tab, "Drum Roll")
  expect card_of(tab, 12) == "Needs mending"
  go_to(tab, "My Arch")
  move_piece(tab, "Cubes", 0)
  expect tab.is_enabled("Try it") and tab.count(css(".marked")) == 0
  tab.type("Piece", "Cottage")
  tab.type("From the floor", "100")
  expect faults(tab) == ["Cottage: Stands on nothing. It takes the floor or wood."]
  tab.click("Undo")
  expect tab.is_enabled("Try it")
}

fn build_the_well(tab: BrowserTab) {
  make_room(tab, "The Well")
  add_piece(tab, "books", 0, fields: [("Width", 300), ("Height", 440)])
  add_piece(tab, "drum", 300, fields: [("Width", 150), ("Height", 72)])
  add_piece(tab, "books", 450, fields: [("Width", 150), ("Height", 440)])
  move_piece(tab, "Doll", 200)
  tab.type("From the floor", "440")
}

test "a well is built from typed sizes, and is won after a toss that never settles" {
  tab = open_tab("/")
  tab.set_frame_rate(10)
  build_the_well(tab)
  tab.click("Try it")
  toss(tab, 0, 30)
  toss(tab, 30, 70)
  wait(16s)
  expect figures(tab) == "5 4 1 –" and tip(tab) == "She never settled, so that toss is taken back."
  toss(tab, 50, 100)
  expect tab.is_visible("2 tosses, and par is 2.")
}

test "a toss that knocks off a shell and then never settles is taken back, shell and all" {
  tab = open_tab("/")
  tab.set_frame_rate(10)
  build_the_well(tab)
  tab.click("Try it")
  aim(tab, 90, 100)
  expect tab.texts(css(".verdict")) == ["Knocks off shell 5"]
  toss(tab, 90, 100)
  expect figures(tab) == "4 4 1 –" and tab.count(css(".shell")) == 1
  wait(16s)
  expect figures(tab) == "5 4 0 –" and tab.count(css(".shell")) == 0
  expect tip(tab) == "She never settled, so that toss is taken back."
}

test "the maker chooses what an arch fits, what the cottage wants, and each switch's gate" {
  tab = open_tab("/")
  make_room(tab, "Choices")
  add_piece(tab, "arch", 300, fields: [("Fits", 2)])
  for x in [500, 700] { add_piece(tab, "gate", x) }
  for x in [420, 620] { add_piece(tab, "bell", x) }
  expect faults(tab) == [] and tab.count(css(".circuit-1 .bell")) == 1
  tab.type("Works", "Gate 1")
  expect faults(tab) == ["Gate 2: Has no switch. Add a plate or a bell."]
  tab.click(css(".fault"))
  tab.click("Remove")
  tab.type("Piece", "Cottage")
  set_fields(tab, [("Wants", 1)])
  expect tab.is_disabled("Remove")
  tab.click("Try it")
  expect tab.texts(css(".fits-size, .wanted")) == ["1", "2"]
    and tab.count(css(".circuit-0 .bell")) == 2
}

test "what isn't a whole number, or a title, changes nothing, and long words are cut" {
  tab = open_tab("/")
  make_my_arch(tab)
  tab.click("Try it")
  win_in_two(tab)
  tab.click("Build")
  tab.type("Piece", "Arch")
  for text in ["", "1.5", "7x", "10000"] { tab.type("From the left", text) }
  tab.type("Title", " ")
  expect place_in_plan(tab, "Arch") == "600 0" and card_of(tab, 12) == "Best 2, par 2"
  expect tab.value("Title") == "My Arch"
  tab.type("Title", "a".repeat(41))
  tab.type("Tip", "b".repeat(121))
  expect tab.attribute("Tip", "aria-invalid") == "true"
  tab.reload()
  expect tab.value("Title") == "a".repeat(40) and tab.value("Tip") == "b".repeat(120)
}

test "a toss that's in the air when the workshop opens is taken back, and wins nothing" {
  tab = open_tab("/")
  make_my_arch(tab)
  tab.click("Try it")
  toss(tab, 20, 100)
  aim(tab, 85, 95)
  tab.click("Toss")
  tab.click("Build")
  wait(5s)
  expect card_of(tab, 12) == "No par yet. Under way, 1 toss"
  go_to_card(tab, 12)
  expect figures(tab) == "4 4 1 –"
}

test "two tabs keep each other's rooms, and Undo doesn't lose the other's change" {
  (first, second) = (open_tab("/"), open_tab("/"))
  make_my_arch(first)
  wait(1s)
  make_room(second, "Second")
  add_piece(first, "drum", 300)
  expect [first, second].all(tab => own_titles(tab) == ["My Arch", "Second"])

  second.click("Rooms")
  second.click("Build My Arch")
  move_piece(second, "Arch", 700)
  expect place_in_plan(first, "Arch") == "700 0" and first.is_disabled("Undo")
  delete_room(second, "My Arch")
  expect [first, second].all(tab => figures(tab) == "5 4 0 3" and own_titles(tab) == ["Second"])
}

test "the workshop says when the browser won't save, until it does" {
  tab = open_tab("/")
  tab.set_storage_full(true)
  make_my_arch(tab)
  wait(1m)
  expect tab.texts(css("aside .alert")) == [own_rooms.refusal]
  tab.set_storage_full(false)
  add_piece(tab, "cubes", 0)
  expect tab.count(css("aside .alert")) == 0
  tab.reload()
  expect own_titles(tab) == ["My Arch"]
}

test "a later visit opens the workshop if the last room was left broken" {
  tab = open_tab("/")
  make_my_arch(tab)
  for button in ["Try it", "Build"] { tab.click(button) }
  add_piece(tab, "cubes", 130)
  tab.close()
  expect faults(open_tab("/")) == ["Doll: Overlaps the cubes.", "Cubes: Overlaps her."]
}

test "in a full browser, Undo brings back a game that was never saved, and Delete leaves nothing" {
  tab = open_tab("/")
  tab.set_storage_full(true)
  make_my_arch(tab)
  tab.click("Try it")
  toss(tab, 20, 100)
  tab.click("Build")
  move_piece(tab, "Arch", 610)
  expect card_of(tab, 12) == "No par yet"
  tab.click("Undo")
  expect card_of(tab, 12) == "No par yet. Under way, 1 toss"
  tab.click("Rooms")
  expect tab.texts(css("#own-12 .badge")) == ["Not saved"]
  tab.click("Close")
  delete_room(tab, "My Arch")
  expect own_titles(tab) == [] and tab.texts(css("h2")) == ["The Low Arch 1 of 12"]
  expect figures(tab) == "5 4 0 3"
}

test "each piece may go right up to a wall, the ceiling or her, and not one further" {
  tab = open_tab("/")
  make_room(tab, "Edges")
  move_piece(tab, "Cottage", 1112)
  add_piece(tab, "books", 600, fields: [("Width", 100), ("Height", 484)])
  add_piece(tab, "gate", 620, fields: [("From the floor", 484)])
  add_piece(tab, "plate", 258)
  add_piece(tab, "bell", 400, fields: [("From the floor", 24)])
  expect faults(tab) == [] and tab.count(css(".marked")) == 0

  for (piece, field, amount) in [
    ("Cottage", "From the left", 1113),
    ("Plate", "From the left", 257),
    ("Bell", "From the floor", 23),
    ("Books", "Height", 485),
    ("Gate", "From the floor", 485),
  ] {
    tab.type("Piece", piece)
    set_fields(tab, [(field, amount)])
  }

  expect tab.count(css(".marked")) == 5
    and faults(tab) == [
      "Doll: She can't start on a plate.",
      "Cottage: Leaves the room.",
      "Gate: Leaves the room.",
      "Plate: She can't start on a plate.",
      "Bell: Leaves the room.",
    ]
}

fn place_of_tag(tab: BrowserTab) -> List<Text?> {
  [tab.attribute(css(".picture g:has(> .weight-tag)"), "transform")]
    + ["x", "y"].map(name => tab.attribute(css(".picture .weight-tag rect"), name))
}

test "a plate that works no gate has its tag, which stays where it is when a gate is added" {
  tab = open_tab("/")
  make_room(tab, "Loose")
  add_piece(tab, "plate", 500, fields: [("Needs", 3)])
  expect faults(tab) == ["Plate: Works no gate."] and card_of(tab, 12) == "Needs mending"
  tab.click("Rooms")
  for picture in [".picture", "#own-12"] {
    expect tab.texts(css("{picture} .weight-tag")) == ["NEEDS 3"]
  }

  tab.click("Close")
  hung = place_of_tag(tab)
  expect hung.map(it => it else "") == ["translate(500 620)", "-52", "-136"]
  add_piece(tab, "gate", 800)
  expect faults(tab) == [] and place_of_tag(tab) == hung
}
