// The player's progress, as the browser keeps it.
import storage
import ./own_rooms
import ./rooms/all { rooms }
import ./rooms/kit { Room, own_key, own_prefix }
import ./rules/game { Game }
import ./rules/progress { Progress, stars }

live slot = storage.slot("progress", Progress {})

pub live all_stars = rooms.sum(room => stars_in(room))
pub live is_all_won = has_all_twelve(@slot.value)

fn has_all_twelve(progress: Progress) -> Bool { rooms.all(room => progress.best.has(room.title)) }

// It's none for a room that has been deleted, or that breaks a rule.
pub fn room_with(key: Str) -> Room? {
  id = key.strip_prefix(own_prefix) else return rooms.first_where(it => it.title == key)
  (try own_rooms.find(id)).playable(id)
}

pub fn best_in(room: Room) -> Int? {
  if room.own_id is none {
    @slot.value.best.get(room.title)
  } else {
    try own_rooms.source_of(room)?.best
  }
}

// A room that hasn't been finished has none.
pub fn stars_in(room: Room) -> Int {
  if best_in(room) is some(best) and room.par is some(par) { stars(best, par) } else { 0 }
}

pub fn last_room() -> Room { room_with(@slot.value.last_room) else rooms[0] }

// The id of the last room that was played, if it has since been left breaking a rule.
pub fn broken_last_room() -> Text? {
  id = try @slot.value.last_room.strip_prefix(own_prefix)
  if own_rooms.is_made(id) and room_with(own_key(id)) is none { id } else { none }
}

pub fn record_visit(room: Room) { @slot.change(it => it.last_room = room.key()) }

// Returns whether it's the win that first gives all twelve a best score.
pub fn record_win(room: Room, game: Game) -> Bool {
  // Stars and par are for the player's own work.
  proved require game.is_won and game.shown == 0

  if room.own_id is not none {
    own_rooms.record_win(room, game.aims)
    return false
  }

  @slot.change(it => {
    had_all = has_all_twelve(it)
    it.record_win(room.title, game.tosses)
    has_all_twelve(it) and not had_all
  })
}
