// One attempt at one room.
import ./aim { Aim }
import ./blocks { Block, cabinet, fits }
import ./body { Body, ticks_a_second }
import ./doll { Doll, Event }
import ./gate { Gate, Switch, ticks_to_lift }
import ./geometry { Rect, Vector }
import ./sizes { Layers, most_layers, radius, top_speed }

// Drums can bounce her for ever, so a toss has only this long to win or settle.
pub const most_ticks = 20 * ticks_a_second

// She leaves when her middle is in `door` and she has just the `wanted` number of layers.
pub data Exit { door: Rect, wanted: Layers }

pub data Layout { start: Vector, blocks: List<Block>, gates: List<Gate> = [], exit: Exit }

// `aims` has each toss so far. They're all that it takes to reach this game again. `ticks` is how
// long the last of them has taken. The first `shown` of them were Show me's.
pub type Game {
  pub readonly doll: Doll,
  pub readonly blocks: List<Block>,
  pub readonly gates: List<Gate>,
  pub readonly exit: Exit,
  pub readonly tosses: Size,
  pub readonly aims: List<Aim>,
  pub readonly shown: Size,
  pub readonly ticks: Size,
  pub readonly is_won: Bool,
}
  claim @aims.size == @tosses and @shown <= @tosses
  // A room is only ever won at its exit, with the number of layers that it asks for.
  claim if @is_won {
    @doll.nest.layers == @exit.wanted and @exit.door.has(@doll.body.position)
  }
  // Neither she nor a shell is ever inside a wall, a floor or a toy.
  claim every block in cabinet + @blocks { @doll.is_clear_of(block.area) }

pub fn Game.new(layout: Layout) -> Game {
  require fits(layout.start, radius(most_layers), cabinet + layout.blocks)
  claim result.doll.layers() == 5 and result.doll.knock_ticks == 0 and not result.is_won
  claim not result.is_helped()
  claim result.tosses == 0 and identical(result.doll.body.position, layout.start)
  claim identical(
    (result.blocks, result.gates, result.exit),
    (layout.blocks, layout.gates, layout.exit),
  )

  Game {
    doll: Doll(Body.resting_at(layout.start)),
    blocks: layout.blocks,
    gates: layout.gates,
    exit: layout.exit,
    tosses: 0,
    aims: [],
    shown: 0,
    ticks: 0,
    is_won: false,
  }
}

pub fn Game.switches(self) -> List<Switch> { @gates.flat_map(gate => gate.switches) }

pub fn Game.is_helped(self) -> Bool { @shown > 0 }

// Counts the first `count` tosses as Show me's, or all of them if there are fewer.
pub fn Game.mark_shown(edit self, count: Size) {
  claim identical(self, Game { ..old self, shown: min(count, old @tosses) })

  @shown = min(count, @tosses)
}

pub fn Game.is_at_exit(self) -> Bool { @exit.door.has(@doll.body.position) }

// Whether there's anything left for a tick to do. A shell goes on falling after she has left.
pub fn Game.is_moving(self) -> Bool {
  // The clock never stops with a shell in the air, or a gate half open.
  claim result != ((@is_won or @doll.body.is_resting()) and @is_scenery_still())

  not (@is_won or @doll.body.is_resting())
    or @doll.nest.loose.any(shell => not shell.body.is_resting())
    or @gates.any(gate => gate.is_moving())
}

pub fn Game.can_toss(self) -> Bool {
  claim result == (not @is_won and @doll.body.is_resting() and @is_scenery_still())

  not @is_won and not @is_moving()
}

// Whether the last toss has run out of time, and has to be taken back.
pub fn Game.has_timed_out(self) -> Bool {
  claim result == (@ticks >= 20 * 240 and not @is_won and not @can_toss())

  @ticks >= most_ticks and not @is_won and @is_moving()
}

// Whether every shell is at rest, and every gate is right up or right down.
spec fn Game.is_scenery_still(self) -> Bool {
  (every shell in @doll.nest.loose { shell.body.is_resting() })
    and every gate in @gates { gate.lift == 0 or gate.lift == ticks_to_lift }
}

// Does nothing unless everything is at rest, so when she's tossed makes no difference.
pub fn Game.toss(edit self, aim: Aim) {
  claim @tosses == old @tosses + if old @can_toss() { 1 } else { 0 }
  claim if old @can_toss() { @aims == old @aims + [aim] and @ticks == 0 }
  claim @doll.layers() == old @doll.layers() and @doll.knock_ticks == old @doll.knock_ticks
  claim if not old @can_toss() { identical(self, old self) }
  claim if old @can_toss() {
    every shell in @doll.nest.loose { not shell.is_fresh }
  }

  claim if old @can_toss() {
    identical(@doll.body.velocity, aim.velocity(top_speed(@doll.layers())))
      and not @doll.body.is_resting()
  }

  // A toss moves nothing by itself.
  claim identical(self, Game {
    ..old self,
    doll: @doll,
    tosses: @tosses,
    aims: @aims,
    ticks: @ticks,
  })

  claim identical(@doll.body.position, old @doll.body.position)
  claim every i, shell in old @doll.nest.loose { identical(@doll.nest.loose[i].body, shell.body) }

  if not @can_toss() { return }
  @doll.toss(aim)
  @tosses += 1
  @aims.push(aim)
  @ticks = 0
}

// Plays a toss at once, until it has won, settled or run out of time.
pub fn Game.play_out(edit self, aim: Aim) {
  claim if old @can_toss() { @aims == old @aims + [aim] }
  claim identical((@blocks, @exit), (old @blocks, old @exit))

  @toss(aim)
  while @is_moving() and not @is_won and not @has_timed_out() { _ = @tick() }
}

// Moves everything on by one tick, and returns what happened to her.
pub fn Game.tick(edit self) -> Event? {
  claim @is_won == (@doll.layers() == @exit.wanted and @exit.door.has(@doll.body.position))
  claim identical(@exit, old @exit) and @tosses == old @tosses and @ticks == old @ticks + 1
  claim identical(@blocks, old @blocks) and identical(@aims, old @aims) and @shown == old @shown

  // Once she's home, she stays there.
  claim if old @is_won { @is_won and identical(@doll.body, old @doll.body) }

  // Until then, a hard knock on the cabinet, a toy or a gate takes off a shell.
  spec everything = cabinet + old @blocks + (old @gates).map(gate => gate.block())
  claim (@doll.layers() < old @doll.layers())
    == (not old @is_won and (old @doll).will_shed(everything))
  claim @doll.layers() - old @doll.layers() == match result {
    some(:knocked(_)) => -1
    some(:dressed) => 1
    else => 0
  }

  // The 15 ticks in which she can't lose another start at a knock, and at nothing else.
  claim old @is_won
    or @doll.knock_ticks
      == if result is some(:knocked(_)) { 15 } else { max(old @doll.knock_ticks - 1, 0) }

  // A shell stays where it fell until she puts it on.
  claim every i, shell in old @doll.nest.loose {
    if shell.body.is_resting() and shell.size > @doll.layers() {
      identical(@doll.nest.loose[i], shell)
    }
  }

  // Only a toss lets a fresh shell catch her.
  claim every i, shell in old @doll.nest.loose {
    if shell.size > @doll.layers() { @doll.nest.loose[i].is_fresh == shell.is_fresh }
  }

  // Nothing moves into a gate, wherever that stood when the tick began.
  claim every gate in old @gates {
    if (old @doll).is_clear_of(gate.block().area) { @doll.is_clear_of(gate.block().area) }
  }

  // Every gate and switch goes by where she and the shells are at the end of the tick.
  claim @gates.size == old @gates.size
  claim every i, gate in old @gates {
    if @gates[i].lift < gate.lift { @doll.is_clear_of(gate.doorway) }
  }

  claim every i, gate in old @gates {
    @gates[i].switches.size == gate.switches.size and every j, switch in gate.switches {
      @gates[i].switches[j].is_on == switch.should_be_on(@doll)
    }
  }

  claim every i, gate in old @gates {
    if gate.lift == 0 {
      (@gates[i].lift > 0) == every switch in gate.switches { switch.should_be_on(@doll) }
    }
  }

  // No gate is left up, or left half way, when it should be moving. And none moves sideways.
  claim every i, gate in old @gates {
    if @gates[i].switches.all(it => it.is_on) {
      @gates[i].lift == min(gate.lift + 1, ticks_to_lift)
    } else if @doll.is_clear_of(gate.doorway) {
      @gates[i].lift == max(gate.lift - 1, 0)
    }
  }

  claim every i, gate in old @gates { identical(@gates[i].doorway, gate.doorway) }

  solids = cabinet + @blocks + @gates.map(gate => gate.block())
  @doll.drop_shells(solids)
  event = if @is_won { none } else { @doll.advance(solids) }
  for edit gate in @gates { gate.advance(@doll) }
  @is_won = @doll.layers() == @exit.wanted and @is_at_exit()
  @ticks += 1
  event
}

// Claims about the page's vars need to know that there's such a thing as a game.
pub spec fn some_game() -> Game {
  door = Rect { left: 0.0, top: 0.0, width: 1.0, height: 1.0 }
  Game(Layout { start: Vector { x: 600.0, y: 300.0 }, blocks: [], exit: Exit { door, wanted: 1 } })
}
