// The changes that have been made to one room in this visit, so that they can be undone.
import ../rules/kept { Kept }
import ./design { Design }
import ./own_room { OwnRoom }

// All that's kept of a room.
pub data Version { room: OwnRoom, game: Kept? }

fn Version.redesign(edit self, design: Design) {
  // A game is only ever kept with the plan that it was played in.
  claim if @room.design.plan == old @room.design.plan {
    identical(@game, old @game)
  } else {
    @game is none
  }

  before = copy @room.design.plan
  @room.redesign(design)
  if @room.design.plan != before { @game = none }
}

// Undoing a title or a tip keeps whatever has been won or played since.
fn Version.go_back_to(edit self, earlier: Version) {
  claim if earlier.room.design.plan == old @room.design.plan {
    identical((@room.solution, @room.best, @game), (old @room.solution, old @room.best, old @game))
  } else {
    identical(self, earlier)
  }

  if earlier.room.design.plan == @room.design.plan {
    @redesign(earlier.room.design)
  } else {
    self = earlier
  }
}

// The controls that can make one change in several steps: the workshop's fields and lists, and an
// arrow key that's held down.
pub type Control =
  | from_left
  | from_floor
  | width
  | height
  | cubes_high
  | wants
  | fits
  | needs
  | works
  | title
  | tip
  | arrow_key

// `earlier` has the room as it was before each change, and `latest` is the design that they led to.
// `in_use` is the control that made the last one, until that change is ended.
pub type Changes { earlier: List<Version>, latest: Design?, in_use: Control? }

pub fn Changes.new() -> Changes { Changes { earlier: [], latest: none, in_use: none } }

// Once another tab has changed the room, going back would lose its work.
pub fn Changes.can_undo(self, design: Design) -> Bool {
  @latest == design and not @earlier.is_empty()
}

// Each step by the control that's in use replaces the last, so "6", "60" and "600" in place of 600
// are no change. But a win in another tab meanwhile starts a new one, so that Undo can bring it
// back.
pub fn Changes.make(edit self, edit now: Version, design: Design, by: Control? = none) {
  // A room loses a win only when its pieces really change.
  claim if old now.room.has_win() and design.plan == old now.room.design.plan {
    identical((now.room.solution, now.room.best), old (now.room.solution, now.room.best))
  }

  if not @can_undo(now.room.design) { self = Changes() }
  replaces_last = by is not none and by == @in_use and not @going_back_loses_win(now)
  if replaces_last { @go_back(edit now) }
  @in_use = none
  if design == now.room.design { return }
  @earlier.push(now)
  now.redesign(design)
  @latest = now.room.design
  @in_use = by
}

// The next step is a new change, whichever control makes it.
pub fn Changes.end_change(edit self) { @in_use = none }

// With `would_lose`, nothing was undone, since the room as it stands has a win that would go.
pub type UndoOutcome = undone | nothing_to_undo | would_lose(Version)

// `may_lose` is the maker's leave. It's only for the version that they were asked about, since
// another tab may have won or played since.
pub fn Changes.undo(
  edit self,
  edit now: Version,
  may_lose: Version? = none,
) -> ignorable UndoOutcome {
  // What has been won is the maker's to give up.
  claim if old now.room.has_win() and may_lose != old now {
    now.room.design.plan == old now.room.design.plan
      and identical((now.room.solution, now.room.best), old (now.room.solution, now.room.best))
  }

  claim result is :undone or identical(now, old now)
  claim if result is :would_lose(version) {
    identical(version, now) and now.room.has_win() and may_lose != now
  }

  if not @can_undo(now.room.design) { return :nothing_to_undo }
  if @going_back_loses_win(now) and may_lose != now { return :would_lose(now) }
  @go_back(edit now)
  :undone
}

fn Changes.going_back_loses_win(self, now: Version) -> Bool {
  now.room.has_win()
    and @earlier.last() is some(last)
    and last.room.design.plan != now.room.design.plan
}

fn Changes.go_back(edit self, edit now: Version) {
  now.go_back_to(@earlier.pop() else panic("there's no change to go back on"))
  @latest = now.room.design
  @in_use = none
}
