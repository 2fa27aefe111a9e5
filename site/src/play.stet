// The game that's being played, and the clock that runs it.
import extra/undo
import ./catalog
import ./effects
import ./kept_games
import ./rooms/all { index_of, rooms }
import ./rooms/kit { Room }
import ./rules/aim { Aim }
import ./rules/body { ticks_a_second }
import ./rules/game { Game, most_ticks }
import ./rules/kept { replay }
import ./rules/showing { Showing }
import ./saved
import ./sound

const tick_ms = 1000.0 / F64(ticks_a_second)
const first_aim = Aim { lean: 35, strength: 80 }

// The room as it was when this tab came into it.
var entered = catalog.playable(saved.last_room) else rooms[0]

pub var game = kept_games.game_in(@entered)
pub var aim = first_aim

// Whether the last thing to happen was that a toss ran out of time, and was taken back.
pub var never_settled = false

var history = undo.History<Game>.new()

// What was kept for this room when this tab came into it, or last played in it.
var own_kept = kept_games.kept_in(@entered)

// While there's one, `game` and `aim` are Show me's, and it holds the player's own.
var current_showing: Showing? = none

// One of Your rooms follows its par and its words. If another tab rebuilds it, this one goes on
// with the room on its screen.
live latest = catalog.playable(@entered.key())
live is_rebuilt = @latest?.layout != @entered.layout
pub live room = if @latest is some(latest) and not @is_rebuilt { latest } else { @entered }
pub live room_index = index_of(@room)

pub live is_showing = @current_showing is not none
pub live can_take_over = @is_showing and not @game.is_won
pub live can_toss = @game.can_toss() and not @is_showing
pub live can_undo = (@history.can_undo() or @game.tosses > 0) and not @is_showing
pub live can_restart = @game.tosses > 0 and not @is_showing
pub live has_solution = not @room.solution.is_empty()
pub live has_won = @game.is_won and not @is_showing
pub live is_helped = @game.is_helped() and not @is_showing

// Whether another tab has played in this room, or rebuilt it, since this one did.
pub fn is_behind() -> Bool { @is_rebuilt or kept_games.kept_in(@room) != @own_kept }

pub fn enter(next: Room) {
  claim never uses kept_games.record_game

  stop_showing()
  @entered = next
  @game = kept_games.game_in(next)
  @own_kept = kept_games.kept_in(next)
  @aim = first_aim
  @never_settled = false
  @history.clear()
  effects.clear()
  saved.record_visit(next)
}

// Nothing plays on, or is won, behind the workshop. What's kept is left as it is.
pub fn put_away() {
  stop_showing()
  @game = Game(@room.layout)
}

// Undo takes this back too. It goes to the last time that she was ready for a toss.
pub fn restart() {
  if not @can_restart { return }
  if @game.can_toss() { @history.record(@game) }
  @game = Game(@room.layout)
  keep()
}

pub fn take_back() {
  if not @can_undo { return }

  // The history goes back only to when the player came in, and the game's own tosses go further.
  if not @history.undo(edit @game) {
    @game = replay(@room.layout, @game.aims[..@game.tosses - 1], shown: @game.shown)
      else panic("tosses that were played once couldn't be played again")
  }

  keep()
}

// Only play saves a game, and leaving doesn't. So a toss that's left in mid-air is taken back, and
// a tab that's merely open never replaces another's game.
fn keep() {
  claim if old @is_showing { kept_games.record_game never called }

  if @is_showing { return }
  @never_settled = false
  kept_games.record_game(@room, @game)
  @own_kept = kept_games.kept_in(@room)
}

pub fn set_aim(chosen: Aim) {
  if not @is_showing { @aim = chosen }
}

pub fn toss() {
  if not @can_toss { return }
  @history.record(@game)
  keep()
  launch()
}

fn launch() {
  if edit @current_showing is some(showing) {
    showing.toss(edit @game, @aim)
  } else {
    @game.toss(@aim)
  }

  sound.toss(@game.doll.layers())
}

pub fn toggle_showing() {
  claim if old @current_showing is none and @current_showing is some(showing) {
    identical((showing.own_game, showing.own_aim), (old @game, old @aim))
  }

  if @is_showing { return stop_showing() }
  if not @has_solution { return }
  @current_showing = Showing { own_game: @game, own_aim: @aim, solution: @room.solution }
  @game = Game(@room.layout)
}

fn stop_showing() {
  claim if old @current_showing is some(showing) {
    identical((@game, @aim), (showing.own_game, showing.own_aim))
  }

  showing = @current_showing else return
  @game = showing.own_game
  @aim = showing.own_aim
  @current_showing = none
  effects.clear()
}

// It's as if the player had pressed Restart, and made the tosses that Show me has finished.
pub fn take_over() {
  showing = @current_showing else return
  if not @can_take_over { return }
  handover = showing.hand_over(@game)
  stop_showing()
  restart()
  for earlier in handover.earlier { @history.record(earlier) }
  @game = handover.game
  @aim = handover.aim
  @never_settled = false

  // An aim alone isn't play, so it mustn't replace a game that another tab has kept.
  if @game.tosses > 0 { keep() }

  // Or the next Space would press Show me again.
  Window.focus("toss")
}

// Each toss's arc is left up for a moment first, so that the player can see how it was aimed.
task show_solution {
  run while @is_showing

  solution = @current_showing?.solution else return
  for step in solution {
    @aim = step
    await sleep(1100ms)
    launch()
    while @game.is_moving() and @game.ticks < most_ticks { await sleep(100ms) }
  }

  await sleep(1500ms)
  stop_showing()
}

fn tick() {
  (was_won, switches_before) = (@game.is_won, @game.switches())
  if @game.tick() is some(event) { effects.mark_event(event, @game) }
  for i, switch in @game.switches() {
    if switch.is_on != switches_before[i].is_on { effects.mark_switch(switch) }
  }

  if @game.is_won and not was_won {
    effects.mark_win(@game)
    if @has_won and not @is_helped { saved.record_win(@room, @game) }
  }

  if @game.can_toss() or @game.is_won != was_won { keep() }
  if @game.has_timed_out() {
    take_back()
    @never_settled = true
  }
}

task run_clock {
  run while @game.is_moving()

  var last_frame = await Window.next_frame(), owed_ms = 0.0
  loop {
    now = await Window.next_frame()

    // A hidden tab gets no frames, so a long gap counts as a short one.
    owed_ms += min(now - last_frame, 100.0)
    last_frame = now
    while owed_ms >= tick_ms and @game.is_moving() {
      owed_ms -= tick_ms
      tick()
    }
  }
}
