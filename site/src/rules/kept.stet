// An unfinished game, as it's kept between visits. It's brought back by playing its tosses again
// from the room's start, so no saved text can put her anywhere that play couldn't.
import json { Json }
import ./aim { Aim }
import ./body { ticks_a_second }
import ./game { Game, Layout }

// A damaged save could hold enough tosses to hang the page at every visit. Two hours of flight is
// some 5,000 ordinary tosses, and takes about three seconds to play in the fullest room.
const longest_game = 2 * 60 * 60 * ticks_a_second

// `places` and `switches` are how the tosses left her, the shells and the switches. If a later
// version changes the room, the same tosses may lead to a game that the player never had. The
// first `shown` tosses were Show me's.
pub data Kept { aims: List<Aim>, places: List<(F64, F64)>, switches: List<Bool>, shown: Size = 0 }
pub Kept is Json { is_saved = true }

// It's none for a game that's won, or not yet begun.
pub fn Kept.of(game: Game) -> Kept? {
  require game.is_won or game.can_toss()
  claim (result is none) == (game.is_won or game.tosses == 0)
  claim if result is some(kept) { kept.aims == game.aims and kept.shown == game.shown }

  if game.is_won or game.tosses == 0 { return none }
  bodies = [game.doll.body] + game.doll.nest.loose.map(shell => shell.body)
  Kept {
    aims: game.aims,
    places: bodies.map(body => (body.position.x.round(), body.position.y.round())),
    switches: game.switches().map(switch => switch.is_on),
    shown: game.shown,
  }
}

// The game that was kept, or else the room's start.
pub fn resume(layout: Layout, kept: Kept?) -> Game {
  // Whatever was saved, coming back never wins a room, or brings in another room's toys or exit.
  claim not result.is_won
  claim identical((result.blocks, result.exit), (layout.blocks, layout.exit))

  // It has all of the kept tosses, and ends as they did, or else it's a fresh start.
  claim if result.tosses == 0 {
    identical(result, Game(layout))
  } else {
    result.can_toss() and Kept.of(result) == kept
  }

  if kept is some(found)
      and replay(layout, found.aims, shown: found.shown, most_ticks: longest_game) is some(game)
      and Kept.of(game) == kept {
    return game
  }

  Game(layout)
}

// Plays each toss to its end. It's none unless they all leave her ready for another, within
// `most_ticks` in all. Any that are among the first `shown` count as Show me's.
pub fn replay(layout: Layout, aims: [Aim], shown: Size = 0, most_ticks: Int? = none) -> Game? {
  claim if result is some(game) {
    game.aims == aims
      and game.shown == min(shown, aims.size)
      and game.can_toss()
      and identical((game.blocks, game.exit), (layout.blocks, layout.exit))
  }

  var game = Game(layout), ticks = 0
  if not game.can_toss() { return none }
  for aim in aims {
    game.play_out(aim)
    ticks += game.ticks
    if not game.can_toss() or (most_ticks is some(most) and ticks > most) { return none }
  }

  game.mark_shown(shown)
  game
}

// The game that these tosses win. It's none unless it's the last of them that does.
pub fn winning_game(layout: Layout, aims: [Aim]) -> Game? {
  claim if result is some(game) {
    game.is_won
      and game.aims == aims
      and identical((game.blocks, game.exit), (layout.blocks, layout.exit))
  }

  last = try aims.last()
  var game = try replay(layout, aims[..aims.size - 1])
  game.play_out(last)
  if game.is_won { game } else { none }
}
