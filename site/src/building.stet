// The room that's open in the workshop, and what changes it.
import ./catalog
import ./kept_games
import ./making/arranging { can_add, with_added, with_changed, without }
import ./making/changes { Changes, Control, UndoOutcome, Version }
import ./making/design { Design }
import ./making/piece { Piece }
import ./making/plan { Plan, fixed_pieces }
import ./own_rooms
import ./rooms/room_key { OwnId }
import ./saved

// Each tab has its own, so that a reload comes back to the workshop.
const open_key = "workshop"

pub var open_id = if Storage.get(:session, open_key) is some(id) {
  some(OwnId(id))
} else if catalog.look_up(saved.last_room) is :needs_mending(id) {
  some(id)
} else {
  none
}

// Each room's, for as long as the page is open.
var changes = Map<OwnId, Changes>()

var picked = 0

pub live room = if @open_id is some(id) and own_rooms.is_made(id) {
  own_rooms.find(id)
} else {
  none
}

pub live is_open = @room is not none

// The piece that's being worked on. It's her to begin with.
pub live chosen = if @room is some(room) and @picked < room.design.plan.pieces.size {
  @picked
} else {
  0
}

pub live can_undo = @open_id is some(id)
  and @room is some(room)
  and @changes.get(id) is some(made)
  and made.can_undo(room.design)

// With none, it closes the workshop.
pub fn set_open(id: OwnId?) {
  end_change()
  @picked = 0
  @open_id = id
  _ = Storage.set(:session, open_key, id.map(it => Text(it)))
}

pub fn choose(index: Int) {
  end_change()
  @picked = index
}

pub fn add(piece: Piece) {
  plan = @room?.design.plan else return
  if not can_add(plan, piece.kind) { return }
  rearrange(with_added(plan, piece))
  choose(plan.pieces.size)
}

pub fn change_chosen(piece: Piece, by: Control? = none) {
  plan = @room?.design.plan else return
  rearrange(with_changed(plan, @chosen, piece), by: by)
}

pub fn remove_chosen() {
  plan = @room?.design.plan else return
  if @chosen < fixed_pieces { return }
  rearrange(without(plan, @chosen))
  choose(0)
}

fn rearrange(plan: Plan, by: Control? = none) {
  design = @room?.design else return
  redesign(Design { ..design, plan }, by: by)
}

pub fn redesign(design: Design, by: Control? = none) {
  (id, earlier) = open_version() else return
  var later = copy earlier
  @changes.get_or_insert(id, Changes()).make(edit later, design, by: by)
  save(id, earlier, later)
}

pub fn undo(may_lose: Version?) -> UndoOutcome {
  (id, earlier) = open_version() else return :nothing_to_undo
  var later = copy earlier
  outcome = @changes.get_or_insert(id, Changes()).undo(edit later, may_lose: may_lose)
  save(id, earlier, later)
  outcome
}

pub fn end_change() {
  if @open_id is some(id) and edit @changes.get(id) is some(made) { made.end_change() }
}

// The open room's id, and all that's kept of it now.
fn open_version() -> (OwnId, Version)? {
  id = try @open_id
  (id, Version { room: try own_rooms.latest(id), game: kept_games.kept_under(:own(id)) })
}

fn save(id: OwnId, earlier: Version, later: Version) {
  // A change touches only that room and its game.
  claim before Storage.set(_, key, _) {
    key == "room/" + Text(id) or key == "game/" + ("own/" + Text(id))
  }

  if later.room != earlier.room { own_rooms.save(id, later.room) }
  if later.game != earlier.game { kept_games.keep_under(:own(id), later.game) }
}
