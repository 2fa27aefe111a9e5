// The dialog for choosing a room. Every room is open from the start.
import icons { Icon }
import widgets/dialog
import ./art/drawn_plan { DrawnPlan }
import ./art/tags { tags_in }
import ./link_button { LinkButton }
import ./making/own_room { OwnRoom }
import ./own_rooms
import ./panel { Panel }
import ./places
import ./room_card { RoomCard }
import ./rooms/all { rooms }
import ./rooms/room_key { OwnId, RoomKey }
import ./rules/game { Game }
import ./saved
import ./scene { Scene }

pub view RoomList(on.close) {
  total = "{saved.all_stars} of {3 * rooms.size} stars"

  <Panel title="Rooms" note={total} is_wide={true} on.close={on.close()}>
    <button
      class="link jump"
      on.click={
        Window.focus("make-room")
        Window.scroll_to("your-rooms")
      }
    >
      "Make your own, in Your rooms"<Icon name={icons.arrow_down}/>
    </button>
    <div class="rooms">
      for index, room in rooms key index {
        <RoomCard
          title={room.title}
          room={room}
          index={index}
          is_current={room.key() == places.current_key}
          on.choose={
            places.choose(room.key())
            on.close()
          }
        >
          <Scene game={Game(room.layout)} tags={tags_in(room.layout)}/>
        </RoomCard>
      }
    </div>
    <YourRooms on.close={on.close()}/>
  </Panel>
}

view YourRooms(on.close) {
  // The room to copy, if there's one.
  var source: RoomKey? = none

  <section id="your-rooms" aria-label="Your rooms" tabindex="-1">
    <header>
      <h3>"Your rooms"</h3>
      <label>
        "Start from"
        <select
          aria-label="Start from"
          value={@source.map(key => key.to_text())}
          on.change={@source = value.map(text => RoomKey.from_text(text))}
        >
          <option value="">"A bare floor"</option>
          <optgroup label="A copy of">
            for index, room in rooms key index {
              <option value={room.key().to_text()}>"{index + 1}. {room.title}"</option>
            }
            for entry in own_rooms.listed {
              <option value={RoomKey.own(entry.id).to_text()}>{entry.room.design.title}</option>
            }
          </optgroup>
        </select>
      </label>
      <button
        id="make-room"
        class="primary"
        on.click={
          places.make(@source)
          on.close()
        }
      >
        <Icon name={icons.plus}/>"Make a room"
      </button>
    </header>
    if own_rooms.listed.is_empty() {
      <p class="muted">"There are none yet. Rooms that you make, or open from a link, go here."</p>
    }
    <div class="rooms">
      for at, entry in own_rooms.listed {
        <OwnCard id={entry.id} own={entry.room} index={rooms.size + at} on.close={on.close()}/>
      }
    </div>
  </section>
}

view OwnCard(id: OwnId, own: OwnRoom, index: Int, on.close) {
  title = own.design.title

  <article class="own" id="own-{index}">
    <RoomCard
      title={title}
      room={own.playable(id)}
      index={index}
      is_current={places.current_key == :own(id)}
      on.choose={
        places.choose(:own(id))
        on.close()
      }
    >
      <DrawnPlan plan={own.design.plan}/>
    </RoomCard>
    <div class="labels">
      if own.is_shared { <span class="badge">"Shared"</span> }
      if own_rooms.is_unsaved(id) { <span class="badge danger">"Not saved"</span> }
    </div>
    <div class="tools">
      if not own.is_shared {
        <button
          class="small ghost"
          aria-label="Build {title}"
          on.click={
            places.build(id)
            on.close()
          }
        >
          <Icon name={icons.hammer}/>"Build"
        </button>
      }
      <LinkButton room={own} class="small ghost" aria-label="Copy link to {title}">
        "Copy link"
      </LinkButton>
      <button
        class="small ghost icon"
        aria-label="Delete {title}"
        on.click={ask_to_delete(id, title)}
      >
        <Icon name={icons.trash_2}/>
      </button>
    </div>
  </article>
}

action ask_to_delete(id: OwnId, title: Text) {
  skip if running

  detail = "Its score and any game that's under way go with it. This can't be undone."
  if await dialog.confirm(
    "Delete {title}?",
    detail: detail,
    accept: "Delete",
    is_destructive: true,
  ) {
    places.delete(id)
  }
}
