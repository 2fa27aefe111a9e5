// The game that's being played, and the clock that runs it.
import ./rooms/all { rooms }
import ./rules/aim { Aim }
import ./rules/body { ticks_a_second }
import ./rules/game { Game }

const tick_ms = 1000.0 / F64(ticks_a_second)
const first_aim = Aim { lean: 35, strength: 80 }

pub var game = Game(rooms[0].layout)
pub var aim = first_aim

pub fn set_aim(chosen: Aim) { @aim = chosen }

pub fn toss() { @game.toss(@aim) }

task run_clock {
  run while @game.is_moving()

  var last_frame = await Window.next_frame(), owed_ms = 0.0
  loop {
    now = await Window.next_frame()

    // A hidden tab gets no frames, so a long gap counts as a short one.
    owed_ms += min(now - last_frame, 100.0)
    last_frame = now
    while owed_ms >= tick_ms and @game.is_moving() {
      owed_ms -= tick_ms
      _ = @game.tick()
    }
  }
}
