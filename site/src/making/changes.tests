import ../rules/kept { replay }
import ./layouts { layout_of }
import ./samples { at, floor_with, in_two, my_arch, titled }

fn arch_at(x: Int) -> Design { titled("My Arch", floor_with([at(:arch(4), x)])) }

fn fresh() -> Version { Version { room: OwnRoom(arch_at(600), 0), game: none } }

// It's won in two, and then played again for one toss.
fn play(edit version: Version) {
  version.room.record_win(in_two)
  version.game = Kept.of(replay(layout_of(my_arch()), in_two[..1]) else panic("it's won too soon"))
}

test "moving a piece drops the par, the best and the game, and undoing that brings them back" {
  var now = fresh(), changes = Changes()
  play(edit now)
  before = copy now
  for x in [700, 600] { changes.make(edit now, arch_at(x)) }
  expect now == fresh()
  for _ in 0..2 { changes.undo(edit now) }
  expect now == before and not changes.can_undo(now.room.design)
  expect changes.undo(edit now) == :nothing_to_undo
}

test "undoing a new title keeps what was won after it" {
  var now = fresh(), changes = Changes()
  changes.make(edit now, titled("Ours", my_arch()))
  play(edit now)
  changes.undo(edit now)
  expect now.room.design.title == "My Arch" and now.room.par() == 2 and now.game is not none
}

test "what's typed in a field is one change, and none if it ends as it began" {
  var now = fresh(), changes = Changes()
  play(edit now)
  before = copy now
  for x in [6, 60, 600] { changes.make(edit now, arch_at(x), by: :from_left) }
  expect now == before and not changes.can_undo(now.room.design)

  for x in [7, 70, 700] { changes.make(edit now, arch_at(x), by: :from_left) }
  changes.end_change()
  changes.make(edit now, arch_at(70), by: :from_left)
  changes.undo(edit now)
  expect now.room.design == arch_at(700)
  changes.undo(edit now)
  expect now == before
}

test "nothing from before another tab's change can be undone" {
  var now = fresh(), changes = Changes()
  changes.make(edit now, arch_at(700))
  Changes().make(edit now, arch_at(750))
  changes.make(edit now, arch_at(500))
  for _ in 0..3 { changes.undo(edit now) }
  expect now.room.design == arch_at(750)
}

test "more than a thousand changes can be undone" {
  var now = fresh(), changes = Changes()
  for x in 0..1100 { changes.make(edit now, arch_at(x)) }
  for _ in 0..1100 { changes.undo(edit now) }
  expect now == fresh()
}

test "a win in another tab outlasts typing the same number again, and Undo can bring it back" {
  var now = fresh(), changes = Changes()
  for x in [6, 610] { changes.make(edit now, arch_at(x), by: :from_left) }
  now.room.record_win(in_two)
  won = copy now
  if each(false, true) { changes.make(edit now, arch_at(610), by: :from_left) }
  expect now == won
  changes.make(edit now, arch_at(61), by: :from_left)
  expect changes.undo(edit now) == :undone and now == won
}

test "leave to lose a win lapses once the room has been played again" {
  var now = fresh(), changes = Changes()
  changes.make(edit now, arch_at(610))
  now.room.record_win(in_two)
  asked = copy now
  play(edit now)
  played = copy now
  expect changes.undo(edit now, may_lose: asked) == :would_lose(played) and now == played
  expect changes.undo(edit now, may_lose: played) == :undone and now == fresh()
}

type Step = move(Bool) | retitle(Bool) | win | undo(says_yes: Bool)

// The model keeps each room as it was before a change.
test "Undo stops to ask just when it would change the pieces of a won room" (steps: List<Step>) {
  var now = fresh(), changes = Changes(), earlier = List<OwnRoom>()
  for step in steps {
    before = copy now.room
    match step {
      :move(is_far) => changes.make(edit now, Design {
        ..before.design,
        plan: arch_at(if is_far { 610 } else { 600 }).plan,
      })
      :retitle(is_ours) =>
        changes.make(edit now, titled(if is_ours { "Ours" } else { "My Arch" }, before.design.plan))
      :win => now.room.record_win(in_two)
      :undo(says_yes) => {
        last = copy earlier.last() else continue
        must_ask = before.best is not none and last.design.plan != before.design.plan
        outcome = changes.undo(edit now)
        expect outcome == if must_ask { :would_lose(now) } else { :undone }
        if must_ask {
          expect now.room == before
          if not says_yes { continue }
          expect changes.undo(edit now, may_lose: copy now) == :undone and now.room == last
        }

        expect now.room.design == last.design
        _ = earlier.pop()
        continue
      }
    }

    if now.room.design != before.design { earlier.push(before) }
  }
}
