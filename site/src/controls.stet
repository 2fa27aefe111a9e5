// The sliders and buttons under the picture.
import icons { Icon }
import ./play
import ./rules/aim { Aim }

pub view Retries() {
  <div class="retries">
    <button disabled={not play.can_undo} on.click={play.take_back()}>
      <Icon name={icons.undo_2}/>"Undo"
    </button>
    <button disabled={not play.can_restart} on.click={play.restart()}>
      <Icon name={icons.rotate_ccw}/>"Restart"
    </button>
    if play.has_solution or play.is_showing {
      <button on.click={play.toggle_showing()}>
        if play.is_showing {
          <Icon name={icons.square}/>"Stop showing"
        } else {
          <Icon name={icons.lightbulb}/>"Show me"
        }
      </button>
    }
  </div>
}

pub view TakeOver() {
  if not play.can_take_over { return }

  <button class="take-over" on.click={play.take_over()}>
    <Icon name={icons.hand}/>"Take over"
  </button>
}

pub view AimControls() {
  <div class="aiming">
    <Slider
      label="Lean"
      unit="°"
      least={-90}
      most={90}
      amount={play.aim.lean}
      on.choose={play.set_aim(Aim { ..play.aim, lean: value })}
    />
    <Slider
      label="Strength"
      unit="%"
      least={10}
      most={100}
      amount={play.aim.strength}
      on.choose={play.set_aim(Aim { ..play.aim, strength: value })}
    />
    // It's never `disabled`, since that would drop the keyboard's focus at every toss.
    <button id="toss" class="primary" aria-disabled={not play.can_toss} on.click={play.toss()}>
      "Toss"
    </button>
  </div>
}

// A slider keeps the arrow keys for itself, and Space tosses from it.
view Slider(label: Str, unit: Str, least: Int, most: Int, amount: Int, on.choose: Int) {
  <label>
    <span class="name">{label}</span>
    <input
      type="range"
      min={least}
      max={most}
      aria-label={label}
      disabled={play.is_showing}
      value={amount}
      on.input={on.choose(value)}
      on.keydown={if event.key.starts_with("Arrow") { event.stop_propagation() }}
      on.keydown.space.prevent={if not event.repeat { play.toss() }}
    />
    <span class="reading">"{amount}{unit}"</span>
  </label>
}
