// The player's progress, as the browser keeps it.
import storage
import ./own_rooms
import ./rooms/all { rooms }
import ./rooms/kit { Room }
import ./rooms/room_key { RoomKey }
import ./rules/game { Game }
import ./rules/progress { Progress, stars }

live slot = storage.slot("progress", Progress {})

pub live progress = @slot.value
pub live last_room = RoomKey.from_text(@progress.last_room)
pub live all_stars = rooms.sum(room => stars_in(room))

// What this tab's last win in the twelve was added to. It's taken as the score is saved, so of two
// tabs that win at once, one has the other's win in it.
pub var before_last_win = Progress {}

pub fn best_in(room: Room) -> Int? {
  if room.own_id is none {
    @progress.best.get(room.title)
  } else {
    try own_rooms.source_of(room)?.best
  }
}

// A room that hasn't been finished has none.
pub fn stars_in(room: Room) -> Int {
  if best_in(room) is some(best) and room.par is some(par) { stars(best, par) } else { 0 }
}

pub fn record_visit(room: Room) { @slot.change(it => it.last_room = room.key().to_text()) }

pub fn record_win(room: Room, game: Game) {
  // Stars and par are for the player's own work.
  proved require game.is_won and game.shown == 0

  if room.own_id is not none { return own_rooms.record_win(room, game.aims) }
  @before_last_win = @slot.change(it => {
    before = copy it
    it.record_win(room.title, game.tosses)
    before
  })
}
