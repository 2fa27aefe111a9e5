import ../rooms/all { rooms }
import ./design { Tip, Title }
import ./layouts { plan_of }
import ./samples { at, floor_with, in_three, in_two, my_arch, titled, well }

fn won_in_two() -> OwnRoom {
  var room = OwnRoom(titled("My Arch", my_arch()), 7)
  room.record_win(in_two)
  room
}

// She hops on the spot, and then wins in two.
fn win_in(count: Int) -> List<Aim> { List.filled(count - 2, in_three[0]) + in_two }

test "par is the maker's fewest tosses, once that's 50 or fewer" {
  var room = OwnRoom(titled("My Arch", my_arch()), 0)
  for (count, best, par) in [(51, 51, none), (50, 50, some(50)), (2, 2, some(2)), (3, 2, some(2))] {
    room.record_win(win_in(count))
    expect room.best == best and room.par() == par
  }

  expect room.solution == in_two
}

test "a new title or tip drops nothing, and a moved piece drops the par and the best" {
  var room = won_in_two()
  room.redesign(Design { title: "Ours", tip: "Go high.", plan: my_arch() })
  expect room.par() == 2 and room.best == 2
  room.redesign(titled("Ours", floor_with([at(:arch(4), 601)])))
  expect room.par() is none and room.best is none
}

test "tosses are a solution only if the last of them wins, and each one before it settles" {
  expect is_solution(my_arch(), in_two)
  for tosses in [in_two[..0], in_two[..1], (in_two + in_two[..1])[..]] {
    expect not is_solution(my_arch(), tosses)
  }

  expect is_solution(well(), kit.tosses([(0, 30), (50, 100)]))
  expect not is_solution(well(), kit.tosses([(30, 70), (50, 100)]))
}

test "tosses that would win are no solution to a room that breaks a rule" {
  expect not is_solution(floor_with([at(:arch(4), 600), at(:cubes(1), -1)]), in_two)
  expect OwnRoom(titled("Broken", floor_with([at(:cubes(1), 130)])), 0).playable("a") is none
}

test "a copy of each of the twelve has room for its words, and is won by its solution" {
  room = rooms[each(0..rooms.size)]
  expect is_solution(plan_of(room.layout), room.solution)
  expect Title.of(room.title) is not none and Tip.of(room.tip) is not none
}

test "a title has 1 to 40 characters, and a tip up to 120, however many bytes they take" {
  expect ["", " ", "a", "🪆".repeat(40), "a".repeat(41)].map(it => Title.of(it) is not none)
    == [false, false, true, true, false]
  expect ["", "é".repeat(120), "a".repeat(121)].map(it => Tip.of(it) is not none)
    == [true, true, false]
}

test "a room reads back as it was saved, and damaged tosses cost it only its par" {
  room = won_in_two()
  text = room.saved_text()
  expect OwnRoom.from_saved_text(text) == room
  expect OwnRoom.from_saved_text(text.replace(`"lean":85`, `"lean":-85`))
    == OwnRoom { ..room, solution: [] }
  expect OwnRoom.from_saved_text(text[..text.size / 2]) is none
}
