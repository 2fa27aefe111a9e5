// The player's progress, as the browser keeps it.
import json
import storage
import tab as this_tab
import ./rooms/all { rooms }
import ./rooms/kit { Room }
import ./rules/game { Game }
import ./rules/kept { Kept, resume }
import ./rules/progress { Progress, stars }

const games_prefix = "game/"

live slot = storage.slot("progress", Progress {})

// The unfinished games, by title. Each has a key of its own in the browser, so that neither a
// damaged one nor another tab's save can harm the rest.
var games = read_games()
live other_tabs = storage.watch(games_prefix, on.outside_change: @games = read_games())

// A tab that's frozen in the background doesn't hear of other tabs' saves.
task catch_up {
  run while this_tab.visible

  @games = read_games()
}

// What the browser wouldn't save, which is kept until the page is closed.
var refused = Map<Text, Kept?>()

pub live all_stars = rooms.sum(room => stars_in(room))
pub live is_all_won = rooms.all(room => best_in(room) is not none)

pub fn best_in(room: Room) -> Int? { @slot.value.best.get(room.title) }

// A room that hasn't been finished has none.
pub fn stars_in(room: Room) -> Int {
  if best_in(room) is some(best) and room.par is some(par) { stars(best, par) } else { 0 }
}

pub fn last_room_index() -> Int {
  rooms.find_where(it => it.title == @slot.value.last_room) else 0
}

pub fn record_visit(room: Room) { @slot.change(it => it.last_room = room.title) }

pub fn record_win(room: Room, tosses: Int) { @slot.change(it => it.record_win(room.title, tosses)) }

pub fn kept_in(room: Room) -> Kept? {
  if @refused.get(room.title) is some(kept) { kept } else { @games.get(room.title) }
}

pub fn game_in(room: Room) -> Game { resume(room.layout, kept_in(room)) }

pub fn record_game(room: Room, game: Game) {
  kept = Kept.of(game)
  if Storage.set(:local, games_prefix + room.title, kept.map(it => json.encode(it))) {
    _ = @refused.swap_remove(room.title)
    @games = read_games()
  } else {
    @refused[room.title] = kept
  }
}

fn read_games() -> Map<Text, Kept> {
  var found = Map<Text, Kept>()
  for room in rooms {
    text = Storage.get(:local, games_prefix + room.title) else continue
    found[room.title] = json.try_decode<Kept>(text) else continue
  }

  found
}
