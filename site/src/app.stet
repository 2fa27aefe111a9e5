import ./controls { AimControls }
import ./stage { Stage }

view Page() {
  <main>
    <h1>"Dolls Within Dolls"</h1>
    <Stage/>
    <AimControls/>
  </main>
}
