// The dialog that sets up a game.
import widgets/dialog
import ./rules/crystal { Funnel }
import ./rules/opponent { Strength }
import ./rules/record { Seating }
import ./session
import ./turntable

pub view NewGame(on.close) {
  var choices = session.setup

  fn start() {
    session.start(@choices)
    turntable.reset()
    on.close()
  }

  <dialog.Dialog aria-label="New crystal" on.close={on.close()}>
    <form on.submit={start()}>
      <h2>"Grow a new crystal"</h2>
      <label>
        "Players"
        <select value={edit @choices.seating}>
          for seating in Seating.all {
            <option value={seating.name}>{seating.title}</option>
          }
        </select>
      </label>
      <label>
        "The page’s strength"
        <select value={edit @choices.strength} disabled={@choices.seating.page is none}>
          for strength in Strength.all {
            <option value={strength.name}>{strength.title}</option>
          }
        </select>
      </label>
      <label>
        "Seed crystal"
        <select value={edit @choices.funnel}>
          for funnel in Funnel.all {
            <option value={funnel.name}>"{funnel.terraces} terraces"</option>
          }
        </select>
      </label>
      if session.outcome is not none {
        <p class="muted">"This melts your finished crystal."</p>
      } else if not session.current.moves.is_empty() {
        <p class="muted">"This melts the crystal that you’re growing now."</p>
      }
      <footer>
        <button type="button" on.click={on.close()}>"Cancel"</button>
        <button class="primary">"Start"</button>
      </footer>
    </form>
  </dialog.Dialog>
}
