// The workshop's Undo, which asks before it loses a win.
import widgets/dialog
import ../building
import ../making/changes { Version }
import ./hand

pub action undo() {
  skip if running

  id = building.open_id else return
  while building.open_id == id and not building.undo() {
    (_, asked) = building.open_version() else return
    hand.cancel()
    is_agreed = await dialog.confirm(
      "Undo this change?",
      detail: "The {losses(asked)} would be lost.",
      accept: "Undo anyway",
      is_destructive: true,
    )
    if not is_agreed { return }

    // A yes is only for what was asked about, and another tab may have won or played since.
    if building.open_version() == (id, asked) {
      building.undo(may_lose_win: true)
      return
    }
  }
}

fn losses(version: Version) -> Text {
  require version.room.has_win()

  var names = List<Str>()
  if version.room.par() is not none { names.extend(["par", "link"]) }
  if version.room.best is not none { names.push("best score") }
  if version.game is not none { names.push("game that's under way") }
  last = names[names.size - 1]
  if names.size == 1 { last } else { "{names[..names.size - 1].join(", the ")} and the {last}" }
}
