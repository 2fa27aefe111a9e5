// The workshop's Undo, which asks before it loses a win.
import widgets/dialog
import ../building
import ../making/changes { Version }
import ./hand

// After a yes it tries again, and so asks again if another tab has changed what would be lost.
pub action undo() {
  skip if running

  id = building.open_id
  var agreed: Version? = none
  while building.open_id == id {
    :would_lose(version) = building.undo(agreed) else return
    hand.cancel()
    is_agreed = await dialog.confirm(
      "Undo this change?",
      detail: "The {losses(version)} would be lost.",
      accept: "Undo anyway",
      is_destructive: true,
    )
    if not is_agreed { return }
    agreed = version
  }
}

fn losses(version: Version) -> Text {
  require version.room.has_win()

  var names = List<Str>()
  if version.room.par() is not none { names.extend(["par", "link"]) }
  if version.room.best is not none { names.push("best score") }
  if version.game is not none { names.push("game that's under way") }
  last = names[names.size - 1]
  if names.size == 1 { last } else { "{names[..names.size - 1].join(", the ")} and the {last}" }
}
