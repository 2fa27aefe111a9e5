// One run of Show me, and what a player gets by taking over from it.
import ./aim { Aim }
import ./game { Game }

// The player's own game and aim wait here. `solution` is the one that it began with, since another
// tab may lower a room's par meanwhile. `earlier` has Show me's game before each of its tosses.
pub data Showing { own_game: Game, own_aim: Aim, solution: List<Aim>, earlier: List<Game> = [] }

// `earlier` has the game before each of its tosses, for Undo.
pub data Handover { game: Game, aim: Aim, earlier: List<Game> }

// Makes a toss in Show me's game.
pub fn Showing.toss(edit self, edit game: Game, aim: Aim) {
  @earlier.push(game)
  game.toss(aim)
  game.mark_shown(game.tosses)
}

// Show me's game as its last finished toss left it, aimed for the next.
pub fn Showing.hand_over(self, game: Game) -> Handover {
  require not game.is_won

  var earlier = @earlier
  reached = if game.can_toss() { game } else { earlier.pop() else panic("nothing has been tossed") }
  Handover { game: reached, aim: @solution[reached.tosses], earlier }
}
