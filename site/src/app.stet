import ./scoreboard { Scoreboard }
import ./stage { Stage }

view Page() {
  <main class="dark">
    <header>
      <h1><small>"Staircases of "</small>"Bismuth"</h1>
      <p>"Grow the crystal along its edges. The longest climb wins."</p>
    </header>
    <Scoreboard/>
    <Stage/>
  </main>
}
