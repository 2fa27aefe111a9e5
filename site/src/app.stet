import ./art/cabinet { view_box }
import ./rooms/all { rooms }
import ./rules/game { Game }
import ./scene { Scene }

view Page() {
  <main>
    <h1>"Dolls Within Dolls"</h1>
    <svg class="stage" viewBox={view_box} role="img" aria-label="The toy shelf">
      <Scene game={Game(rooms[0].layout)}/>
    </svg>
  </main>
}
