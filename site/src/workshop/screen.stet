// The workshop, which takes the game's place on the page.
import icons { Icon }
import ../building
import ../link_button { LinkButton }
import ../making/design { highest_par }
import ../making/faults { fault_of, is_sound, reason }
import ../making/own_room { OwnRoom }
import ../making/plan { Plan }
import ../own_rooms
import ../places
import ../rooms/room_key { OwnId }
import ./hand
import ./inspector { Inspector }
import ./palette { Palette }
import ./picture { Picture }
import ./undoing
import ./words { Words }

// The children are the page's menu.
pub view Workshop(id: OwnId, room: OwnRoom, children: view()) {
  live plan = hand.previewed(room.design.plan)

  <div class="workshop">
    <header>
      <hgroup><h1>"Workshop"</h1><h2>{room.design.title}</h2></hgroup>
      children()
    </header>
    <div class="bench">
      <Picture plan={@plan}/>
      <p class="verdict-line" class.broken={not is_sound(@plan)} role="status">
        {status(@plan, room.par())}
      </p>
    </div>
    <div class="actions">
      <button disabled={not building.can_undo} on.click={undoing.undo()}>
        <Icon name={icons.undo_2}/>"Undo"
      </button>
      <LinkButton room={room}>"Copy link"</LinkButton>
      <button class="primary" disabled={not is_sound(@plan)} on.click={places.try_it()}>
        <Icon name={icons.play}/>"Try it"
      </button>
    </div>
    <div class="supplies"><Palette plan={@plan}/></div>
    <aside>
      if own_rooms.is_unsaved(id) { <p class="alert danger">{own_rooms.refusal}</p> }
      <Inspector plan={@plan}/>
      <p class="hint">"Drag a piece to move it, or use the arrow keys. N chooses the next one."</p>
      <Faults plan={@plan}/>
      <Words design={room.design}/>
    </aside>
  </div>
}

fn complaint(plan: Plan, index: Int) -> Text? {
  "{plan.label(index)}: {reason(plan.pieces[index], try fault_of(plan, index))}"
}

// What's wrong with the chosen piece comes before what's wrong with any other.
fn status(plan: Plan, par: Int?) -> Text {
  if complaint(plan, building.chosen) is some(words) { return words }
  for index in 0..plan.pieces.size {
    if complaint(plan, index) is some(words) { return words }
  }

  tosses = par else return "Try it, and win in {highest_par} tosses or fewer for a par and a link."
  "Par is {tosses}. Changing a piece drops the par and the link, unless you undo it."
}

view Faults(plan: Plan) {
  if is_sound(plan) { return }

  <section class="faults" aria-label="To mend">
    <h3>"To mend"</h3>
    for index in 0..plan.pieces.size {
      words = complaint(plan, index) else continue
      <button class="plain fault" on.click={building.choose(index)}>
        <Icon name={icons.triangle_alert}/>{words}
      </button>
    }
  </section>
}
