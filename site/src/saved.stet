// The player's progress, as the browser keeps it.
import storage
import ./own_rooms
import ./rooms/all { rooms }
import ./rooms/kit { Room, own_key, own_prefix }
import ./rules/game { Game }
import ./rules/progress { Progress, stars }

live slot = storage.slot("progress", Progress {})

pub live progress = @slot.value
pub live all_stars = rooms.sum(room => stars_in(room))

// What this tab's last win in the twelve was added to. It's taken as the score is saved, so of two
// tabs that win at once, one has the other's win in it.
pub var before_last_win = Progress {}

// It's none for a room that has been deleted, or that breaks a rule.
pub fn room_with(key: Str) -> Room? {
  id = key.strip_prefix(own_prefix) else return rooms.first_where(it => it.title == key)
  (try own_rooms.find(id)).playable(id)
}

pub fn best_in(room: Room) -> Int? {
  if room.own_id is none {
    @progress.best.get(room.title)
  } else {
    try own_rooms.source_of(room)?.best
  }
}

// A room that hasn't been finished has none.
pub fn stars_in(room: Room) -> Int {
  if best_in(room) is some(best) and room.par is some(par) { stars(best, par) } else { 0 }
}

pub fn last_room() -> Room { room_with(@progress.last_room) else rooms[0] }

// The id of the last room that was played, if it has since been left breaking a rule.
pub fn broken_last_room() -> Text? {
  id = try @progress.last_room.strip_prefix(own_prefix)
  if own_rooms.is_made(id) and room_with(own_key(id)) is none { id } else { none }
}

pub fn record_visit(room: Room) { @slot.change(it => it.last_room = room.key()) }

pub fn record_win(room: Room, game: Game) {
  // Stars and par are for the player's own work.
  proved require game.is_won and game.shown == 0

  if room.own_id is not none { return own_rooms.record_win(room, game.aims) }
  @before_last_win = @slot.change(it => {
    before = copy it
    it.record_win(room.title, game.tosses)
    before
  })
}
