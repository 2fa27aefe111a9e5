// The game that's being played, and the clock that runs it.
import extra/undo
import ./effects
import ./rooms/all { rooms }
import ./rules/aim { Aim }
import ./rules/body { ticks_a_second }
import ./rules/game { Game }
import ./saved
import ./sound

const tick_ms = 1000.0 / F64(ticks_a_second)
const first_aim = Aim { lean: 35, strength: 80 }

pub var room_index = saved.last_room_index()
pub var game = Game(rooms[@room_index].layout)
pub var aim = first_aim

var history = undo.History<Game>.new()

pub live room = rooms[@room_index]
pub live can_undo = @history.can_undo()

pub fn enter(index: Int) {
  @room_index = index
  @game = Game(rooms[index].layout)
  @aim = first_aim
  @history.clear()
  effects.clear()
  saved.record_visit(@room)
}

// Undo takes this back too. It goes to the last time that she was ready for a toss.
pub fn restart() {
  if @game.tosses == 0 { return }
  if @game.can_toss() { @history.record(@game) }
  @game = Game(@room.layout)
}

pub fn take_back() { @history.undo(edit @game) }

pub fn set_aim(chosen: Aim) { @aim = chosen }

pub fn toss() {
  if not @game.can_toss() { return }
  @history.record(@game)
  @game.toss(@aim)
  sound.toss(@game.doll.layers())
}

fn tick() {
  (was_won, switches_before) = (@game.is_won, @game.switches())
  if @game.tick() is some(event) { effects.mark_event(event, @game) }
  for i, switch in @game.switches() {
    if switch.is_on != switches_before[i].is_on { effects.mark_switch(switch) }
  }

  if @game.is_won and not was_won {
    effects.mark_win(@game)
    saved.record_win(@room, @game.tosses)
  }
}

task run_clock {
  run while @game.is_moving()

  var last_frame = await Window.next_frame(), owed_ms = 0.0
  loop {
    now = await Window.next_frame()

    // A hidden tab gets no frames, so a long gap counts as a short one.
    owed_ms += min(now - last_frame, 100.0)
    last_frame = now
    while owed_ms >= tick_ms and @game.is_moving() {
      owed_ms -= tick_ms
      tick()
    }
  }
}
