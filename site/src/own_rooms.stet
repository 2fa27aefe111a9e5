// Your rooms, as the browser keeps them.
import page
import widgets/toasts
import ./keyed_store { KeyedStore, watch_other_tabs }
import ./making/layouts { layout_of }
import ./making/link { is_same_room }
import ./making/own_room { OwnRoom }
import ./rooms/kit { Room }
import ./rooms/room_key { OwnId }
import ./rules/aim { Aim }

pub const refusal = "This browser won't save this room, so it lasts only until the page is closed."

pub data Listed { key id: OwnId, room: OwnRoom }

var store = KeyedStore<OwnRoom>.new()
live other_tabs = watch_other_tabs<OwnRoom>(on.change: @store.read_again())

// The oldest is first.
pub live listed = @store.names()
  .map(name => OwnId(name))
  .filter_map(id => find(id).map(room => Listed { id, room }))
  .sorted_by(it => it.room.added_at)

pub fn find(id: OwnId) -> OwnRoom? { @store.find(Text(id)) }

// Whether it's one that the player made, and so may change.
pub fn is_made(id: OwnId) -> Bool { find(id) is some(room) and not room.is_shared }

pub fn is_unsaved(id: OwnId) -> Bool { @store.is_unsaved(Text(id)) }

// The one that `room` was taken from, unless another tab has rebuilt or deleted it since.
pub fn source_of(room: Room) -> OwnRoom? {
  found = try find(try room.own_id)
  if layout_of(found.design.plan) == room.layout { found } else { none }
}

// A game in a room that's gone has no score, and isn't kept.
pub fn is_gone(room: Room) -> Bool { room.own_id is not none and source_of(room) is none }

// The functions above go by what this tab has heard, which is enough to draw from. The rest are for
// saving, so any that looks for a room asks the browser, where another tab may just have saved.

pub fn latest(id: OwnId) -> OwnRoom? {
  @store.read_again()
  find(id)
}

pub fn is_gone_by_now(room: Room) -> Bool {
  room.own_id is some(id) and (latest(id) is none or is_gone(room))
}

pub fn record_win(room: Room, tosses: [Aim]) {
  id = room.own_id else return
  @store.read_again()
  var own = source_of(room) else return
  own.record_win(tosses)
  save(id, own)
}

// Keeps the room that a link brings, and returns its id. If several match it already, that's the
// one that came by a link, or else the oldest.
pub fn receive(sent: OwnRoom) -> OwnId {
  claim Storage.set.calls.size <= 1

  @store.read_again()
  found = @listed.filter(it => is_same_room(it.room, sent)).min_by(it => not it.room.is_shared)
    else return add(sent)
  var room = copy found.room
  room.offer(sent.solution)
  if room != found.room { save(found.id, room) }
  found.id
}

// Returns the new room's id.
pub fn add(room: OwnRoom) -> OwnId {
  id = OwnId(page.uuid())
  save(id, room)
  id
}

pub fn save(id: OwnId, room: OwnRoom) {
  claim before Storage.set(_, key, _) { key == "room/" + Text(id) }

  was_unsaved = is_unsaved(id)
  @store.save(Text(id), room)
  if is_unsaved(id) and not was_unsaved { toasts.show(refusal, kind: :error, duration: 10s) }
}

pub fn remove(id: OwnId) {
  claim before Storage.set(_, key, _) { key == "room/" + Text(id) }

  @store.save(Text(id), none)
}
