// What to tell a player whose doll is the wrong size.
import ./game { Game }

// It's none when there's nothing to add to the room's own tip.
pub fn advice(game: Game) -> Text? {
  // Flying past the exit doesn't count, or the words would flicker.
  is_at_exit = game.is_at_exit() and game.doll.body.is_resting()
  (layers, wanted) = (game.doll.layers(), game.exit.wanted)
  gap = "She has {layers.with_noun("layer", "layers")}, and the exit wants {wanted}."

  if layers > wanted and is_at_exit { return "{gap} Knock off {layers - wanted} more." }

  // While there's a bell to ring, she may have to be this small.
  has_errand = game.switches().any(it => it.trigger == :bell and not it.is_on)
  if layers < wanted and (is_at_exit or not has_errand) {
    return "{gap} Drop her gently into shell {layers + 1} to put it back on, or undo."
  }

  none
}
