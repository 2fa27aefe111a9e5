// What's remembered between visits. Rooms go by title, so that they can be put in another order.
import json { Json }

// `best` has the fewest tosses that each finished room has taken. `last_room` is a room's key.
pub data Progress { best: Map<Text, Int> = Map(), last_room: Text = "" }
pub Progress is Json

pub fn Progress.record_win(edit self, room: Str, tosses: Int) {
  claim @best.get(room) == min(tosses, old @best.get(room) else tosses)
  claim @last_room == old @last_room

  // Playing again never costs anyone a score, in this room or in another.
  claim every title, earlier in old @best { @best.get(title) is some(now) and now <= earlier }
  claim every title, earlier in old @best { title == room or @best.get(title) == earlier }

  // No other room gets a score for it.
  claim every title, _ in @best { title == room or (old @best).has(title) }

  @best[room] = min(tosses, @best.get(room) else tosses)
}

pub fn stars(tosses: Int, par: Int) -> Int {
  if tosses <= par { 3 } else if tosses - 3 <= par { 2 } else { 1 }
}

expect [4, 5, 6, 8, 9].map(tosses => stars(tosses, 5)) == [3, 3, 2, 2, 1]
