// The half-played games, as the browser keeps them, by their rooms' keys.
import ./keyed_store { KeyedStore, watch_other_tabs }
import ./own_rooms
import ./rooms/kit { Room }
import ./rooms/room_key { RoomKey }
import ./rules/game { Game }
import ./rules/kept { Kept, resume }

var store = KeyedStore<Kept>.new()
live other_tabs = watch_other_tabs<Kept>(on.change: @store.read_again())

pub fn kept_under(key: RoomKey) -> Kept? { @store.find(key.to_text()) }

pub fn kept_in(room: Room) -> Kept? {
  if own_rooms.is_gone(room) { none } else { kept_under(room.key()) }
}

pub fn game_in(room: Room) -> Game { resume(room.layout, kept_in(room)) }

pub fn record_game(room: Room, game: Game) {
  if not own_rooms.is_gone_by_now(room) { keep_under(room.key(), Kept.of(game)) }
}

pub fn keep_under(key: RoomKey, kept: Kept?) {
  claim before Storage.set(_, stored, _) { stored == "game/" + key.to_text() }

  @store.save(key.to_text(), kept)
}
