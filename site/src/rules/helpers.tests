// What the tests of the rules share. They play a toss by their own loops, and not by
// `Game.play_out`, which is some of what they check.
import ./aim { Aim }
import ./blocks { Block, Toy, cabinet }
import ./doll { Doll }
import ./game { Game }
import ./geometry { Rect }

pub fn block(toy: Toy, left: F64, top: F64, width: F64, height: F64) -> Block {
  Block { toy, area: Rect { left, top, width, height } }
}

// Tosses her, and ticks until everything has stopped or the toss's time is up.
pub fn try_toss(edit game: Game, aim: Aim) {
  game.toss(aim)
  while game.is_moving() and not game.has_timed_out() { _ = game.tick() }
}

// The same, for a toss that has to come to rest.
pub fn play(edit game: Game, lean: Int, strength: Int) {
  try_toss(edit game, Aim { lean, strength })
  expect not game.is_moving()
}

// Tosses a doll who's in no game, and waits for everything to stop. It returns her events, apart
// from the bumps.
pub fn fly(edit doll: Doll, lean: Int, strength: Int, blocks: [Block] = []) -> List<Text> {
  solids = cabinet + blocks
  var events = List<Text>()
  doll.toss(Aim { lean, strength })
  while not (doll.body.is_resting() and doll.nest.loose.all(it => it.body.is_resting())) {
    doll.drop_shells(solids)
    match doll.advance(solids) {
      some(:knocked(_)) => events.push("knocked")
      some(:dressed) => events.push("dressed")
      some(:missed(miss)) => events.push(miss.name)
      some(:bumped(_)) | none => {}
    }
  }

  events
}
