import ../rooms/all { rooms }
import ../rooms/kit { tosses }
import ./layouts { plan_of }
import ./samples { at, floor_with, in_three, in_two, my_arch, titled, well }

fn text_of(design: Design, aims: [Aim]) -> Text {
  codec.base64_url(json.encode(Letter { design, tosses: aims }))
}

fn sent(plan: Plan, aims: [Aim]) -> OwnRoom {
  read_link(text_of(titled("My Arch", plan), aims), 0) else panic("it didn't open")
}

test "a link brings a room's words, its pieces and its par, and not its best score" {
  original = rooms[each(0..rooms.size)]
  var room =
    OwnRoom(Design { title: "🪆 <b>#1?&%", tip: original.tip, plan: plan_of(original.layout) }, 1)
  expect link_text(room) is none
  room.record_win(original.solution)
  opened = read_link(link_text(room) else "", 2) else panic("it didn't open")
  expect opened.design == room.design and opened.solution == original.solution
  expect opened.is_shared and opened.best is none and link_text(opened) == link_text(room)
}

// This is written out, since a link that was once sent has to go on opening.
test "a link from the first version opens" {
  text = codec.base64_url(
    `{"design":{"title":"My Arch","tip":"","plan":{"pieces":[{"kind":"doll","x":150,"y":0},`
      + `{"kind":{"cottage":4},"x":950,"y":0},{"kind":{"arch":4},"x":600,"y":0}]}},`
      + `"tosses":[{"lean":20,"strength":100},{"lean":85,"strength":95}]}`
  )
  expect read_link(text, 0) == sent(my_arch(), in_two)
}

test "a link that's cut short anywhere doesn't open" {
  text = text_of(titled("My Arch", my_arch()), in_two)
  for size in 0..text.size { expect read_link(text[..size], 0) is none }
}

test "a link doesn't open if it breaks a rule, or its tosses don't win in 50" {
  hops = List.filled(48, in_three[0])
  expect sent(my_arch(), hops + in_two).par() == 50
  for (plan, aims) in [
    (my_arch(), hops + in_three),
    (my_arch(), tosses([])),
    (floor_with([at(:arch(3), 600)]), in_two),
    (floor_with([at(:arch(4), 600), at(:cubes(1), 130)]), in_two),
    (floor_with([at(:arch(4), 600), at(:gate, 1100)]), in_two),
    (well(), tosses([(30, 70), (50, 100)])),
  ] {
    expect read_link(text_of(titled("My Arch", plan), aims), 0) is none
  }
}

test "a link doesn't open if a value in it is out of range, or it's nested without end" {
  letter = json.encode(Letter { design: titled("My Arch", my_arch()), tosses: in_two })
  for (part, damaged) in [
    ("My Arch", ""),
    ("My Arch", "a".repeat(41)),
    (`"tip":""`, `"tip":"` + "a".repeat(121) + `"`),
    ("600", "600.5"),
    ("600", "9223372036854775807"),
    (`"arch":4`, `"arch":6`),
    (`"strength":100`, `"strength":101`),
    (`"tip":""`, `"extra":` + "[".repeat(100_000)),
  ] {
    expect letter.contains(part)
    expect read_link(codec.base64_url(letter.replace(part, damaged)), 0) is none
  }
}

test "a shared room keeps its par when it's beaten, and can't be changed" {
  var room = sent(my_arch(), in_three)
  room.record_win(in_two)
  room.redesign(titled("Mine", well()))
  expect room.best == 2
    and room.solution == in_three
    and room.design == titled("My Arch", my_arch())
}

test "it's the same room with its pieces in any order, but not with its switches swapped" {
  (left, right) = (at(:gate, 1060), at(:gate, 1130))
  (arch, low, high) = (at(:arch(4), 600), at(:bell(0), 30, y: 400), at(:bell(1), 30, y: 500))
  room = sent(floor_with([arch, left, right, low, high]), in_two)
  for (title, pieces, is_same) in [
    ("My Arch", [right, high.wired_to(0), low.wired_to(1), left, arch], true),
    ("My Arch", [right, high, low, left, arch], false),
    ("My Arch", [at(:arch(4), 601), left, right, low, high], false),
    ("My arch", [arch, left, right, low, high], false),
  ] {
    expect is_same_room(OwnRoom(titled(title, floor_with(pieces)), 0), room) == is_same
  }
}
