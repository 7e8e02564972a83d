import widgets/tooltips { Tooltips }
import ./buttons { GameButtons }
import ./help { Legend }
import ./keys
import ./scoreboard { Scoreboard }
import ./stage { Stage }

view Page() {
  <main class="dark" on.keydown={keys.press(event)}>
    <header>
      <h1><small>"Staircases of "</small>"Bismuth"</h1>
      <p>"Grow a crystal at its edges. The longest climb wins."</p>
    </header>
    <Scoreboard/>
    <Stage/>
    <GameButtons/>
    <Legend/>
    <Tooltips/>
  </main>
}
