// One run of Show me, and what a player gets by taking over from it.
import ./aim { Aim }
import ./game { Game }

// The player's own game and aim wait here. `solution` is the one that it began with, since another
// tab may lower a room's par meanwhile. `earlier` has Show me's game before each of its tosses.
pub data Showing { own_game: Game, own_aim: Aim, solution: List<Aim>, earlier: List<Game> = [] }

// `earlier` has the game before each of its tosses, for Undo.
pub data Handover { game: Game, aim: Aim, earlier: List<Game> }

// Makes a toss in Show me's game.
pub fn Showing.toss(edit self, edit game: Game, aim: Aim) {
  claim identical(self, Showing { ..old self, earlier: @earlier })
  claim game.shown == game.tosses

  @earlier.push(game)
  game.toss(aim)
  game.mark_shown(game.tosses)
}

// Show me's game as its last finished toss left it, aimed for the next.
pub fn Showing.hand_over(self, game: Game) -> Handover {
  require not game.is_won
  claim result.aim == @solution[result.game.tosses]
  claim if game.can_toss() { identical((result.game, result.earlier), (game, @earlier)) }

  var earlier = @earlier
  reached = if game.can_toss() { game } else { earlier.pop() else panic("nothing has been tossed") }
  Handover { game: reached, aim: @solution[reached.tosses], earlier }
}

// The rest is for the claims.

fn after_showing(showing: Showing, game: Game, aim: Aim) -> (Showing, Game) {
  var later = showing, tossed = game
  later.toss(edit tossed, aim)
  (later, tossed)
}

// However far a toss has flown, taking over gives just what it would have before that toss.
pub proof fn takes_back_a_toss(showing: Showing, game: Game, aim: Aim, flying: Game) {
  require game.can_toss() and not flying.can_toss() and not flying.is_won
  claim if after_showing(showing, game, aim) returns later
      and later.0.hand_over(flying) returns during
      and showing.hand_over(game) returns before {
    identical(during, before)
  }
}

// Whether two games are the same in all but `shown`.
spec fn plays_alike(one: Game, other: Game) -> Bool {
  identical(
    (one.doll, one.blocks, one.gates, one.exit, one.aims, one.ticks, one.is_won),
    (other.doll, other.blocks, other.gates, other.exit, other.aims, other.ticks, other.is_won),
  )
}

fn after_toss(game: Game, aim: Aim) -> Game {
  var later = game
  later.toss(aim)
  later
}

// The player's toss sends her off just as Show me's would have.
pub proof fn tosses_the_same(showing: Showing, game: Game, aim: Aim) {
  claim if after_showing(showing, game, aim) returns one and after_toss(game, aim) returns other {
    plays_alike(one.1, other)
  }
}
