// The sliders and buttons under the picture.
import icons { Icon }
import ./play
import ./rules/aim { Aim }

pub view Retries() {
  <div class="retries">
    <button disabled={not play.can_undo} on.click={play.take_back()}>
      <Icon name={icons.undo_2}/>"Undo"
    </button>
    <button disabled={not play.can_restart} on.click={play.restart()}>
      <Icon name={icons.rotate_ccw}/>"Restart"
    </button>
    <button on.click={play.toggle_showing()}>
      if play.is_showing {
        <Icon name={icons.square}/>"Stop showing"
      } else {
        <Icon name={icons.lightbulb}/>"Show me"
      }
    </button>
  </div>
}

pub view AimControls() {
  aim = play.aim

  <div class="aiming">
    <label>
      "Lean"
      <input
        type="range"
        min="-90"
        max="90"
        aria-label="Lean"
        disabled={play.is_showing}
        value={aim.lean}
        on.input={play.set_aim(Aim { ..play.aim, lean: value })}
      />
      <span class="reading">"{aim.lean}°"</span>
    </label>
    <label>
      "Strength"
      <input
        type="range"
        min="10"
        max="100"
        aria-label="Strength"
        disabled={play.is_showing}
        value={aim.strength}
        on.input={play.set_aim(Aim { ..play.aim, strength: value })}
      />
      <span class="reading">"{aim.strength}%"</span>
    </label>
    // It's never `disabled`, since that would drop the keyboard's focus at every toss.
    <button class="primary" aria-disabled={not play.can_toss} on.click={play.toss()}>"Toss"</button>
  </div>
}
