// Which wins end the game.
import ./play
import ./rooms/all { rooms }
import ./rules/progress { Progress }
import ./saved

// Whether the win that's on the screen brings the finale. It has to be the player's own work, and
// either give the twelve the one best score that they lacked, or be in the last with none lacking.
pub live is_due = not play.is_helped
  and play.room_index is some(index)
  and (unwon_in(saved.before_last_win) == [index]
    or (index == rooms.size - 1 and unwon_in(saved.progress).is_empty()))

// Which of the twelve have no best score.
fn unwon_in(progress: Progress) -> List<Int> {
  List
    .filled_by(rooms.size, index => index)
    .filter(index => not progress.best.has(rooms[index].title))
}
