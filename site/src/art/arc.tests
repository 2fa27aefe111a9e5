import ../rooms/all { rooms }
import ../rules/blocks { cabinet, fits }
import ../rules/geometry { vector }
import ../rules/kept { replay }

// The arc's end is tried wherever she fits, whether or not a toss could take her there.
test "the words always find a place, close to the arc's end" {
  set_time_limit(2m)
  room = rooms[each(0..rooms.size)]
  plate_tags = tags.tags_in(room.layout)
  for stage in 0..room.solution.size {
    game = replay(room.layout, room.solution[..stage]) else panic("it has won already")
    for x in 16..1200 by 24 {
      for y in 19..620 by 16 {
        end = vector(F64(x), F64(y))
        if not fits(end, game.doll.radius(), cabinet + game.blocks) { continue }
        for (outcome, size) in [(Outcome.sheds(5), 34.0), (Outcome.leaves, 23.0)] {
          box = place(Forecast { outcome, path: [], end, onward: [] }, game, plate_tags, size)
            else panic("there was no place for them")
          expect box.offset_of(end).length() < 150.0
        }
      }
    }
  }
}
