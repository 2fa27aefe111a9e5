// The dialog that explains the game.
import widgets/shortcuts
import ./art/matryoshka { Figure, ShellBack, ShellFront }
import ./building
import ./keys
import ./panel { Panel }
import ./workshop/bench_keys

pub view Help(on.close) {
  <Panel title="How to play" on.close={on.close()}>
    <p>
      "Press anywhere on the shelf, pull back, and let go. The dotted arc shows what will happen. "
      "Get her to the cottage wearing just the number of layers on its sign."
    </p>
    <div class="lessons">
      <Lesson title="A hard knock takes a shell off">
        <g transform="translate(95 92)"><EmptyShell/></g>
        <path class="trail" d="M 100 70 Q 130 10 165 36"/>
        <g transform="translate(205 62) rotate(24)"><Figure size={4} mood={:thrilled}/></g>
      </Lesson>
      <Lesson title="A gentle drop puts on the next size up">
        <g transform="translate(185 92)"><EmptyShell/></g>
        <path class="trail" d="M 95 36 Q 165 0 185 84"/>
        <g transform="translate(50 62) rotate(14)"><Figure size={4}/></g>
      </Lesson>
    </div>
    <p>
      "Empty shells stay where they fall, and can hold a plate down. A bell stays rung. "
      "Cushions and drums never knock a shell off. Finish within par for three stars."
    </p>
    <p>
      "Stuck? Show me plays one way through. Watch as much as you need, and press Take over to "
      "carry on from there. A win with any of its tosses earns no stars."
    </p>
    <p>"To build a room of your own, and send it to a friend, see Your rooms, under Rooms."</p>
    <section class="keys">
      <h3>"Keys" <small>" Hold Shift with an arrow for finer steps."</small></h3>
      if building.is_open {
        <shortcuts.Sheet commands={bench_keys.listed}/>
      } else {
        <shortcuts.Sheet commands={keys.listed}/>
      }
    </section>
  </Panel>
}

view Lesson(title: Str, children: view()) {
  <figure>
    <svg viewBox="-10 0 280 144" aria-hidden="true">children()</svg>
    <figcaption>{title}</figcaption>
  </figure>
}

view EmptyShell() {
  <ShellBack size={5} lid_shift={-1.2}/>
  <ShellFront size={5}/>
}
