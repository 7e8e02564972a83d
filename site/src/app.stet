import icons { Icon }
import ./new_game { NewGame }
import ./session
import ./scoreboard { Scoreboard }
import ./stage { Stage }

view Page() {
  var is_setting_up = false

  <main class="dark">
    <header>
      <h1><small>"Staircases of "</small>"Bismuth"</h1>
      <p>"Grow the crystal along its edges. The longest climb wins."</p>
    </header>
    <Scoreboard/>
    <Stage/>
    <div class="controls">
      <button disabled={not session.can_undo} on.click={session.undo()}>
        <Icon name={icons.undo_2}/>"Undo"
      </button>
      <button class.primary={session.outcome is not none} on.click={@is_setting_up = true}>
        "New game"
      </button>
    </div>
    if @is_setting_up { <NewGame on.close={@is_setting_up = false}/> }
  </main>
}
