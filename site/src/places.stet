// Going from one room to another.
import ./play
import ./rooms/all { rooms }
import ./rooms/kit { own_key }
import ./saved

pub live current_key = play.room.key()

// Goes to a room as it's kept now, or to the first room if it's no longer there.
pub fn go_to(key: Str) { play.enter(saved.room_with(key) else rooms[0]) }

// Choosing the room that she's already in changes nothing, unless it's won, or another tab has
// played in it or changed it since.
pub fn choose(key: Str) {
  if key != @current_key or play.has_won or play.is_behind() { go_to(key) }
}

pub fn delete(id: Str) {
  saved.delete_room(id)
  if @current_key == own_key(id) { go_to(@current_key) }
}
