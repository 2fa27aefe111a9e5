// Your rooms, as the browser keeps them.
import page
import widgets/toasts
import ./keyed_store { KeyedStore, watch_other_tabs }
import ./making/own_room { OwnRoom }

pub const refusal = "This browser won't save this room, so it lasts only until the page is closed."

pub data Listed { key id: Text, room: OwnRoom }

var store = KeyedStore<OwnRoom>.new()
live other_tabs = watch_other_tabs<OwnRoom>(on.change: @store.read_again())

// The oldest is first.
pub live listed = @store.names()
  .filter_map(id => find(id).map(room => Listed { id, room }))
  .sorted_by(it => it.room.added_at)

pub fn find(id: Str) -> OwnRoom? { @store.find(id) }

// Whether it's one that the player made, and so may change.
pub fn is_made(id: Str) -> Bool { find(id) is some(room) and not room.is_shared }

pub fn is_unsaved(id: Str) -> Bool { @store.is_unsaved(id) }

// Returns the new room's id.
pub fn add(room: OwnRoom) -> Text {
  id = page.uuid()
  save(id, room)
  id
}

pub fn save(id: Str, room: OwnRoom) {
  claim before Storage.set(_, key, _) { key == "room/" + id }

  was_unsaved = is_unsaved(id)
  @store.save(id, room)
  if is_unsaved(id) and not was_unsaved { toasts.show(refusal, kind: :error, duration: 10s) }
}

pub fn remove(id: Str) {
  claim before Storage.set(_, key, _) { key == "room/" + id }

  @store.save(id, none)
}

// A change begins with this, so that it's made to what another tab saved last.
pub fn read_again() { @store.read_again() }
