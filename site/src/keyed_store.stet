// Many values of one kind, as the browser keeps them. Each has a key of its own there, so that
// neither a damaged one nor another tab's save can harm the rest.
import json
import storage
import tab as this_tab
import ./making/own_room { OwnRoom }
import ./rules/kept { Kept }

// A value's key is `prefix` and then its name.
pub trait Stored: Copy + Owned {
  const prefix: Str
  from_stored(text: Str) -> Self?
  to_stored(self) -> Text
}

pub OwnRoom is Stored {
  prefix = "room/"
  fn from_stored(text: Str) -> OwnRoom? { OwnRoom.from_saved_text(text) }
  fn to_stored(self) -> Text { @saved_text() }
}

pub Kept is Stored {
  prefix = "game/"
  fn from_stored(text: Str) -> Kept? { json.try_decode<Kept>(text) }
  fn to_stored(self) -> Text { json.encode(self) }
}

// Reading a value can be slow, so that's done again only if its text has changed.
data Reading<T> { text: Text, value: T? }

// `refused` has what the browser wouldn't save, which is kept until the page is closed.
pub type KeyedStore<T> { readings: Map<Text, Reading<T>>, refused: Map<Text, T?> }

pub fn KeyedStore.new<T: Stored>() -> KeyedStore<T> {
  KeyedStore { readings: read_all<T>(Map()), refused: Map() }
}

pub fn KeyedStore.names(self) -> List<Text> { Set.of(@readings.keys() + @refused.keys()).keys() }

// It's none for a value that can't be read, too.
pub fn KeyedStore.find<T: Stored>(self, name: Str) -> T? {
  if @refused.get(name) is some(value) { value } else { try @readings.get(name)?.value }
}

pub fn KeyedStore.is_unsaved(self, name: Str) -> Bool { @refused.has(name) }

// With none, it removes the value.
pub fn KeyedStore.save<T: Stored>(edit self, name: Str, take value: T?) {
  written = value.map(it => it.to_stored())
  if not Storage.set(:local, T.prefix + name, written) {
    @refused[name] = value
    return
  }

  _ = @refused.swap_remove(name)
  text = written else return @read_again()
  @readings[name] = Reading { text, value }
}

pub fn KeyedStore.read_again<T: Stored>(edit self) { @readings = read_all(@readings) }

fn read_all<T: Stored>(known: Map<Text, Reading<T>>) -> Map<Text, Reading<T>> {
  var found = Map<Text, Reading<T>>()
  for key in Storage.keys(:local) {
    name = key.strip_prefix(T.prefix) else continue
    text = Storage.get(:local, key) else continue
    found[name] = if known.get(name) is some(reading) and reading.text == text {
      reading
    } else {
      Reading { text, value: T.from_stored(text) }
    }
  }

  found
}

// Says when a store has to be read again, since another tab may have saved to it.
pub helper watch_other_tabs<T: Stored>(on.change) {
  live saves = storage.watch(T.prefix, on.outside_change: on.change())

  // A tab that's frozen in the background doesn't hear of other tabs' saves.
  task catch_up {
    run while this_tab.visible

    on.change()
  }
}
