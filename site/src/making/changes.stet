// The changes that have been made to one room in this visit, so that they can be undone.
import extra/undo
import ../rules/kept { Kept }
import ./design { Design }
import ./own_room { OwnRoom }

// All that's kept of a room.
pub data Version { room: OwnRoom, game: Kept? }

fn Version.redesign(edit self, design: Design) {
  // A game is only ever kept with the plan that it was played in.
  claim if @room.design.plan == old @room.design.plan {
    identical(@game, old @game)
  } else {
    @game is none
  }

  before = copy @room.design.plan
  @room.redesign(design)
  if @room.design.plan != before { @game = none }
}

// Undoing a title or a tip keeps whatever has been won or played since.
fn Version.go_back_to(edit self, earlier: Version) {
  claim if earlier.room.design.plan == old @room.design.plan {
    identical((@room.solution, @room.best, @game), (old @room.solution, old @room.best, old @game))
  } else {
    identical(self, earlier)
  }

  if earlier.room.design.plan == @room.design.plan {
    @redesign(earlier.room.design)
  } else {
    self = earlier
  }
}

// `latest` is the design that these changes led to. `typing` names the field that made the last
// one, until it's left.
pub type Changes { history: undo.History<Version>, latest: Design?, typing: Text? }

pub fn Changes.new() -> Changes {
  Changes { history: undo.History<Version>.new(max_steps: 1 << 30), latest: none, typing: none }
}

// Once another tab has changed the room, going back would lose its work.
pub fn Changes.can_undo(self, design: Design) -> Bool { @latest == design and @history.can_undo() }

// All that's typed or picked in one field is one change, so "6", "60" and "600" in place of 600 are
// none. But a win in another tab meanwhile starts a new one, so that Undo can bring that win back.
pub fn Changes.make(edit self, edit now: Version, design: Design, field: Text? = none) {
  // A room loses a win only when its pieces really change.
  claim if old now.room.has_win() and design.plan == old now.room.design.plan {
    identical((now.room.solution, now.room.best), old (now.room.solution, now.room.best))
  }

  if not @can_undo(now.room.design) { self = Changes() }
  if field is not none and field == @typing { @undo(edit now) }
  @typing = none
  if design == now.room.design { return }
  @history.record(now)
  now.redesign(design)
  @latest = now.room.design
  @typing = field
}

pub fn Changes.leave_field(edit self) { @typing = none }

// Returns false, and undoes nothing, if that would lose a win without the maker's leave.
pub fn Changes.undo(edit self, edit now: Version, may_lose_win: Bool = false) -> ignorable Bool {
  // What has been won is the maker's to give up.
  claim if old now.room.has_win() and not may_lose_win {
    now.room.design.plan == old now.room.design.plan
      and identical((now.room.solution, now.room.best), old (now.room.solution, now.room.best))
  }

  claim if not result {
    identical(now, old now) and now.room.has_win() and not may_lose_win
  }

  if not @can_undo(now.room.design) { return true }
  var earlier = copy now
  @history.undo(edit earlier)
  if now.room.has_win() and earlier.room.design.plan != now.room.design.plan and not may_lose_win {
    @history.redo(edit earlier)
    return false
  }

  now.go_back_to(earlier)
  @latest = now.room.design
  @typing = none
  true
}
