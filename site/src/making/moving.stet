// Moving and sizing a piece by hand. It stays in the room, and an edge that comes within `reach` of
// another piece's is drawn to it, since no hand could make them touch exactly.
import ../rooms/kit { cube_side }
import ./faults { is_wood, must_stand }
import ./footprint { Footprint, ceiling, footprint, right_wall }
import ./piece { Piece, whole }
import ./plan { Plan }

// The smallest piece at a point. One that's thinner than `least` counts as that thick.
pub fn piece_under(plan: Plan, x: Int, y: Int, least: Int) -> Int? {
  areas = plan.pieces.map(footprint)
  List
    .filled_by(areas.size, index => index)
    .filter(index => areas[index].thickened_to(least).has(x, y))
    .min_by(index => areas[index].width() * areas[index].height())
}

// It moves only along an axis that it's pushed along.
pub fn moved(plan: Plan, index: Int, across: Int, up: Int, reach: Int) -> Piece {
  spec before = plan.pieces[index]
  claim result.kind == before.kind
  claim if footprint(before).is_in_room() {
    (across != 0 or result.x == before.x) and (up != 0 or result.y == before.y)
  }

  var piece = plan.pieces[index]
  others = plan.pieces[..index] + plan.pieces[index + 1..]
  start = footprint(piece)

  // An arch or a gate is shortest when its wall has gone.
  (width, height) = (start.width(), footprint(Piece { ..piece, y: ceiling }).height())
  left = max(min(start.left + across, right_wall - width), 0)
  bottom = max(min(start.bottom + up, ceiling - height), 0)
  piece.x += left - start.left
  piece.y += bottom - start.bottom

  if up != 0 {
    rests = levels_for(piece, height, others).filter(it => 0 <= it <= ceiling - height)
    piece.y += drawn_to(bottom, rests, reach) - bottom
  }

  if across != 0 {
    lefts = sides_beside(footprint(piece), others).flat_map(side => [side, side - width])
    piece.x += drawn_to(left, lefts.filter(it => 0 <= it <= right_wall - width), reach) - left
  }

  piece
}

pub fn can_resize(piece: Piece) -> Bool { piece.kind is :toy(_, _, _) | :cubes(_) }

// Its top right corner is moved. Cubes only grow upward, a cube at a time.
pub fn resized(plan: Plan, index: Int, across: Int, up: Int, reach: Int) -> Piece {
  // A side that isn't dragged stays where it is, so a drag that ends where it began changes
  // nothing.
  spec before = plan.pieces[index]
  claim result.x == before.x and result.y == before.y
  claim if across == 0 { footprint(result).width() == footprint(before).width() }
  claim if up == 0 { footprint(result).height() == footprint(before).height() }
  claim if across == 0 and up == 0 { result == before }

  piece = plan.pieces[index]
  others = plan.pieces[..index] + plan.pieces[index + 1..]
  area = footprint(piece)
  levels = others.map(footprint).flat_map(other => [other.bottom, other.top])
  right = drawn_to(area.right + across, sides_beside(area, others), reach)
  top = drawn_to(area.top + up, levels, reach)
  width = (min(right, right_wall) - area.left).clamp(1, right_wall)
  height = (min(top, ceiling) - area.bottom).clamp(1, ceiling)
  match piece.kind {
    :toy(stuff, old_width, old_height) => Piece {
      ..piece,
      kind: :toy(
        stuff,
        if across == 0 { old_width } else { width },
        if up == 0 { old_height } else { height },
      ),
    }
    :cubes(_) if up != 0 => {
      side = whole(cube_side)
      fitting = min(height + side / 2, ceiling - area.bottom) / side
      Piece { ..piece, kind: :cubes(max(fitting, 1)) }
    }
    else => piece
  }
}

// The heights at which a piece would be on the floor or on another piece, or just under one.
fn levels_for(piece: Piece, height: Int, others: [Piece]) -> List<Int> {
  area = footprint(piece)
  near = others
    .filter(other => is_wood(other) or not must_stand(piece))
    .map(footprint)
    .filter(other => other.left <= area.right and area.left <= other.right)
  undersides: List<Int> = if must_stand(piece) { [] } else { near.map(it => it.bottom - height) }
  [0] + near.map(it => it.top) + undersides
}

// The walls, and both sides of each piece that's level with the area or touches it from above or
// below.
fn sides_beside(area: Footprint, others: [Piece]) -> List<Int> {
  level = others.map(footprint).filter(it => it.bottom <= area.top and area.bottom <= it.top)
  [0, right_wall] + level.flat_map(it => [it.left, it.right])
}

fn drawn_to(place: Int, edges: [Int], reach: Int) -> Int {
  edges.filter(it => (it - place).abs() <= reach).min_by(it => (it - place).abs()) else place
}
