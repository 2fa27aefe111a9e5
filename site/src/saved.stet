// The player's progress, as the browser keeps it.
import storage
import ./rooms/all { rooms }
import ./rooms/kit { Room }
import ./rules/progress { Progress }

live slot = storage.slot("progress", Progress {})

pub live all_stars = rooms.sum(room => stars_in(room))
pub live is_all_won = rooms.all(room => best_in(room) is not none)

pub fn best_in(room: Room) -> Int? { @slot.value.best.get(room.title) }

pub fn stars_in(room: Room) -> Int { @slot.value.stars_in(room.title, room.par) }

pub fn last_room_index() -> Int {
  rooms.find_where(it => it.title == @slot.value.last_room) else 0
}

pub fn record_visit(room: Room) { @slot.change(it => it.last_room = room.title) }

pub fn record_win(room: Room, tosses: Int) { @slot.change(it => it.record_win(room.title, tosses)) }
