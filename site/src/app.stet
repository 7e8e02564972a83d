import widgets/toasts { ToastList }
import widgets/tooltips { Tooltips }
import ./buttons { GameButtons }
import ./chimes { Speaker, WebAudio }
import ./help { Legend }
import ./keys
import ./link { BrowserClipboard, Copier }
import ./scoreboard { Scoreboard }
import ./session
import ./stage { Stage }
import ./words

with Speaker = WebAudio {}, Copier = BrowserClipboard {}

// The game is only saved by the function that first looks for another tab's changes.
claim never uses Storage.set except [session.save, chimes.toggle]

view Page() {
  <main class="dark" on.keydown={keys.press(event)}>
    <header>
      <h1><small>"Staircases of "</small>"Bismuth"</h1>
      <span class="seed-name">{words.seed_name(session.setup.seed())}</span>
      <p>"Grow a crystal at its edges. The longest climb wins."</p>
    </header>
    <Scoreboard/>
    <Stage/>
    <GameButtons/>
    <Legend/>
    <ToastList/>
    <Tooltips/>
  </main>
}
