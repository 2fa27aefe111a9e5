// Which shells the doll is wearing, and where the others are. Other files can't write these fields,
// so the methods here are the only ways in which a shell can come off or go on.
import ./blocks { Block, fits }
import ./body { Body, Build }
import ./geometry { Vector, vector }
import ./sizes { Layers, most_layers, radius }

// A shell is fresh until the next toss. It can't catch her until then, or she'd often bounce
// straight back into it.
pub data Shell { key size: Layers, body: Body, is_fresh: Bool }

// She wears every size from 1 to `layers`.
pub type Nest { pub readonly layers: Layers, pub readonly loose: List<Shell> }
  // Every shell is either worn or loose in the room, and never both, neither or twice over.
  claim every size in 1..=most_layers {
    @loose.count(shell => shell.size == size) == if size <= @layers { 0 } else { 1 }
  }
  // The loose ones are in the order that they came off.
  claim @loose.size == most_layers - @layers
  claim every i, shell in @loose { shell.size == most_layers - i }

pub fn Nest.new() -> Nest {
  claim result.layers == 5

  Nest { layers: most_layers, loose: [] }
}

// The only shell that she could put on now.
pub fn Nest.next_shell(self) -> Shell? {
  claim if result is some(shell) { shell.size == @layers + 1 } else { @layers == most_layers }

  @loose.last()
}

// Takes off the outermost shell, which drops from where `wearer` is.
pub fn Nest.shed(edit self, wearer: Body) {
  proved require @layers > 1
  claim @layers == old @layers - 1
  claim identical(@loose[..@loose.size - 1], old @loose[..])
  claim identical(@loose[@loose.size - 1].body.position, wearer.position)
  claim not @loose[@loose.size - 1].body.is_resting()

  var body = wearer
  body.launch(vector(0.0, 0.0))
  @loose.push(Shell { size: @layers, body, is_fresh: true })
  @layers -= 1
}

pub fn Nest.put_on_next_shell(edit self) {
  proved require @layers < most_layers
  claim @layers == old @layers + 1
  claim identical(@loose[..], (old @loose)[..@loose.size])

  _ = @loose.pop()
  @layers += 1
}

// Lets every loose shell catch her from now on.
pub fn Nest.ready_shells(edit self) {
  claim @layers == old @layers
  claim every i, shell in old @loose { identical(@loose[i].body, shell.body) }

  for edit shell in @loose { shell.is_fresh = false }
}

// Moves the falling shells on by one tick.
pub fn Nest.drop_shells(edit self, blocks: [Block]) {
  claim @layers == old @layers
  claim every i, shell in old @loose {
    if shell.body.is_resting() { identical(@loose[i], shell) }
  }

  claim every i, shell in old @loose { @loose[i].is_fresh == shell.is_fresh }

  // A shell never falls into a block.
  claim every i, shell in old @loose {
    now = @loose[i].body.position
    identical(now, shell.body.position) or fits(now, radius(shell.size), blocks)
  }

  for edit shell in @loose {
    _ = shell.body.advance(Build { radius: radius(shell.size), bounciness: 0.12 }, blocks)
  }
}

// The middle of an empty shell's opening. The lid is open, so that's a little below its center.
pub fn Shell.mouth(self) -> Vector { @body.position + vector(0.0, 0.15 * radius(@size)) }

// Whether a point is straight above or below the opening.
pub fn Shell.is_in_line(self, point: Vector) -> Bool {
  (point.x - @mouth().x).abs() <= 0.9 * radius(@size)
}

// Whether something that moved from `from` to `to` came down through the opening.
pub fn Shell.is_entered(self, from: Vector, to: Vector) -> Bool {
  // The opening is as it's drawn, 0.15 of the radius below the center, and takes 0.9 to each side.
  spec center = @body.position
  claim result
    == (from.y < center.y + 0.15 * radius(@size) <= to.y
      and (to.x - center.x).abs() <= 0.9 * radius(@size))

  // Nothing enters on its way up, or by sliding along the floor.
  claim if result { from.y < to.y }

  from.y < @mouth().y <= to.y and @is_in_line(to)
}
