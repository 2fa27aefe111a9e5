// What a toss would do. It's found by playing the toss on a copy of the game, so it can't disagree
// with the real thing.
import ./aim { Aim }
import ./game { Game, most_ticks }
import ./geometry { Vector }
import ./sizes { Layers }

const ticks_a_dot = 9
const least_dot_spacing = 11.0
const dots_onward = 9

// The first thing that would change: her size, or her being in the room. Otherwise she just stops,
// or is still going when the toss's time is up.
pub type Outcome = sheds(Layers) | puts_on(Layers) | leaves | stops | never_settles

// `path` leads to `end`, and `onward` is a glimpse of where she goes after a knock.
pub data Forecast { outcome: Outcome, path: List<Vector>, end: Vector, onward: List<Vector> }

pub fn forecast(game: Game, aim: Aim) -> Forecast {
  var trial = game, path = List<Vector>(), outcome = Outcome.stops
  trial.toss(aim)
  for tick in 1..=most_ticks {
    outcome = advance(edit trial)
    if outcome != :stops or trial.doll.body.is_resting() { break }
    here = trial.doll.body.position
    is_crowded = path.last() is some(last) and (here - last).length() < least_dot_spacing
    if tick % ticks_a_dot == 0 and not is_crowded { path.push(here) }
  }

  end = trial.doll.body.position
  Forecast { outcome, path, end, onward: if outcome is :sheds(_) { glimpse(trial) } else { [] } }
}

fn advance(edit trial: Game) -> Outcome {
  size = trial.doll.layers()
  match trial.tick() {
    some(:knocked(_)) => :sheds(size)
    some(:dressed) => :puts_on(trial.doll.layers())
    _ if trial.is_won => :leaves
    else => if trial.has_timed_out() { :never_settles } else { :stops }
  }
}

fn glimpse(take trial: Game) -> List<Vector> {
  var dots = List<Vector>()
  for _ in 0..dots_onward {
    for _ in 0..ticks_a_dot { _ = trial.tick() }
    dots.push(trial.doll.body.position)
  }

  dots
}
