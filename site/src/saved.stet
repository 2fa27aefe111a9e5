// The player's progress, as the browser keeps it.
import json
import storage
import ./rooms/all { rooms }
import ./rooms/kit { Room }
import ./rules/game { Game }
import ./rules/kept { Kept, resume }
import ./rules/progress { Progress }

const games_prefix = "game/"

live slot = storage.slot("progress", Progress {})

// The unfinished games, by title. Each has a key of its own in the browser, so that neither a
// damaged one nor another tab's save can harm the rest.
var games = read_games()
live other_tabs = storage.watch(games_prefix, on.outside_change: @games = read_games())

pub live all_stars = rooms.sum(room => stars_in(room))
pub live is_all_won = rooms.all(room => best_in(room) is not none)

pub fn best_in(room: Room) -> Int? { @slot.value.best.get(room.title) }

pub fn stars_in(room: Room) -> Int { @slot.value.stars_in(room.title, room.par) }

pub fn last_room_index() -> Int {
  rooms.find_where(it => it.title == @slot.value.last_room) else 0
}

pub fn record_visit(room: Room) { @slot.change(it => it.last_room = room.title) }

pub fn record_win(room: Room, tosses: Int) { @slot.change(it => it.record_win(room.title, tosses)) }

pub fn kept_in(room: Room) -> Kept? { @games.get(room.title) else none }

pub fn game_in(room: Room) -> Game { resume(room.layout, kept_in(room)) }

pub fn record_game(room: Room, game: Game) {
  kept = Kept.of(game)
  @games[room.title] = kept

  // If the browser refuses, the game is still kept until the page is closed.
  _ = Storage.set(:local, games_prefix + room.title, kept.map(it => json.encode(it)))
}

fn read_games() -> Map<Text, Kept?> { Map.of(rooms, room => (room.title, read_game(room))) }

fn read_game(room: Room) -> Kept? {
  json.try_decode<Kept>(try Storage.get(:local, games_prefix + room.title))
}
