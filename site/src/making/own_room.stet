// One of Your rooms, which the player either made or was sent.
import json { Json }
import ../rooms/kit { Room }
import ../rooms/room_key { OwnId }
import ../rules/aim { Aim }
import ./design { Design, is_solution }
import ./faults { is_sound }
import ./layouts { layout_of }

// `added_at` is in milliseconds, and puts the rooms in order. `solution` is empty until there's a
// par, and then has that many tosses.
pub type OwnRoom {
  pub readonly design: Design,
  pub readonly is_shared: Bool,
  pub readonly added_at: Int,
  pub readonly best: Int?,
  pub readonly solution: List<Aim>,
}
  // A room that has a par keeps the rules, and is won within par by the tosses that Show me plays.
  claim @solution.is_empty() or is_solution(@design.plan, @solution)

pub fn OwnRoom.new(design: Design, added_at: Int) -> OwnRoom {
  claim result.design == design and not result.is_shared
  claim result.par() is none and result.best is none

  OwnRoom { design, is_shared: false, added_at, best: none, solution: [] }
}

// It's none unless the tosses win.
pub fn OwnRoom.shared(design: Design, tosses: [Aim], added_at: Int) -> OwnRoom? {
  claim (result is not none) == is_solution(design.plan, tosses)
  claim if result is some(room) {
    identical(room.design, design)
      and room.solution == tosses
      and room.is_shared
      and room.best is none
  }

  if not is_solution(design.plan, tosses) { return none }
  OwnRoom { design, is_shared: true, added_at, best: none, solution: tosses }
}

pub fn OwnRoom.par(self) -> Int? {
  if @solution.is_empty() { none } else { @solution.size }
}

// A link can give a room a par with no best score, and a long win a best score with no par.
pub fn OwnRoom.has_win(self) -> Bool {
  claim result == (not @solution.is_empty() or @best is not none)

  @par() is not none or @best is not none
}

// It's none while a piece breaks a rule.
pub fn OwnRoom.playable(self, id: OwnId) -> Room? {
  claim (result is not none) == is_sound(@design.plan)
  claim if result is some(room) {
    room.par == @par()
      and room.solution == @solution
      and identical(room.layout, layout_of(@design.plan))
  }

  if not is_sound(@design.plan) { return none }
  Room {
    title: @design.title,
    tip: @design.tip,
    layout: layout_of(@design.plan),
    par: @par(),
    solution: @solution,
    own_id: id,
  }
}

pub fn OwnRoom.redesign(edit self, design: Design) {
  claim if old @is_shared {
    identical(self, old self)
  } else if design.plan == old @design.plan {
    identical(self, OwnRoom { ..old self, design })
  } else {
    @design == design and @par() is none and @best is none and not @is_shared
  }

  if @is_shared { return }
  if design.plan != @design.plan {
    @best = none
    @solution = []
  }

  @design = design
}

pub fn OwnRoom.record_win(edit self, tosses: [Aim]) {
  claim @best == min(tosses.size, old @best else tosses.size)
  claim identical(self, OwnRoom { ..old self, best: @best, solution: @solution })

  // Only its maker's wins set a room's par.
  spec is_lower = old @solution.is_empty() or tosses.size < old @solution.size
  claim if not @is_shared and is_lower and is_solution(@design.plan, tosses) {
    @solution == tosses
  } else {
    @solution == old @solution
  }

  @best = min(tosses.size, @best else tosses.size)
  if not @is_shared { @offer(tosses) }
}

// The tosses become the par if they win, and there's none as low.
pub fn OwnRoom.offer(edit self, tosses: [Aim]) {
  claim identical(self, OwnRoom { ..old self, solution: @solution })
  claim @solution == old @solution or @solution == tosses

  // Par never goes up, and never stays above a win that's offered.
  claim if old @par() is some(before) { @par() is some(now) and now <= before }
  claim if is_solution(@design.plan, tosses) { @par() is some(now) and now <= tosses.size }

  if @par() is some(par) and par <= tosses.size { return }
  if is_solution(@design.plan, tosses) { @solution = tosses }
}

data SavedRoom { design: Design, is_shared: Bool, added_at: Int, best: Int?, solution: List<Aim> }
SavedRoom is Json { is_saved = true }

pub fn OwnRoom.saved_text(self) -> Text {
  json.encode(SavedRoom {
    design: @design,
    is_shared: @is_shared,
    added_at: @added_at,
    best: @best,
    solution: @solution,
  })
}

// Saved tosses that don't win cost the room only its par.
pub fn OwnRoom.from_saved_text(text: Str) -> OwnRoom? {
  SavedRoom { design, is_shared, added_at, best, solution } = try json.try_decode<SavedRoom>(text)
  var room = OwnRoom { design, is_shared, added_at, best, solution: [] }
  room.offer(solution)
  room
}
