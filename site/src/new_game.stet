// The dialog that sets up a game.
import unicode
import widgets/dialog
import ./rules/crystal { Funnel }
import ./rules/opponent { Strength }
import ./rules/record { Seating, Setup }
import ./rules/seeds { last_number }
import ./session
import ./turntable

// These settings, on a random seed that isn't the one that they have.
pub fn on_another_seed(setup: Setup) -> Setup {
  claim result.seed_number is not none and result.seed_number != setup.seed_number
  claim result == Setup { ..setup, seed_number: result.seed_number }

  loop {
    seed_number = 1 + Random.below(last_number)
    if seed_number != setup.seed_number { return Setup { ..setup, seed_number } }
  }
}

pub view NewGame(proposal: Setup, on.close) {
  var choices = proposal
  var entry = proposal.seed_number.map(number => "{number}") else ""

  live seed_number = seeds.parse_number(@entry)
  live is_mistaken = @seed_number is none and not unicode.trim(@entry).is_empty()

  fn start() {
    if @is_mistaken { return Window.focus("seed-number") }
    session.start(Setup { ..@choices, seed_number: @seed_number })
    turntable.reset()
    on.close()
  }

  <dialog.Dialog class="new-game" aria-label="New crystal" on.close={on.close()}>
    <form on.submit={start()}>
      <h2>"Grow a new crystal"</h2>
      <div class="fields">
        <label>
          "Players"
          <select value={edit @choices.seating}>
            for seating in Seating.all {
              <option value={seating.name}>{seating.title}</option>
            }
          </select>
        </label>
        <label>
          "The page’s strength"
          <select value={edit @choices.strength} disabled={@choices.seating.page is none}>
            for strength in Strength.all {
              <option value={strength.name}>{strength.title}</option>
            }
          </select>
        </label>
        <label>
          "Seed crystal"
          <select value={edit @choices.funnel}>
            for funnel in Funnel.all {
              <option value={funnel.name}>"{funnel.terraces} terraces"</option>
            }
          </select>
        </label>
        <div class="seed-number">
          <label>
            "Seed number"
            <input
              id="seed-number"
              inputmode="numeric"
              autocomplete="off"
              aria-describedby="seed-advice"
              aria-invalid={@is_mistaken}
              value={edit @entry}
            />
          </label>
          <div id="seed-advice">
            <small class="muted">
              "Leave it blank for the plain seed, with no flaws or spurs."
            </small>
            if @is_mistaken {
              <small class="danger" role="alert">"Use a number from 1 to {last_number}."</small>
            }
          </div>
        </div>
      </div>
      if session.outcome is not none {
        <p class="muted">"This melts your finished crystal."</p>
      } else if not session.current.moves.is_empty() {
        <p class="muted">"This melts the crystal that you’re growing now."</p>
      }
      <footer>
        <button type="button" on.click={on.close()}>"Cancel"</button>
        <button class="primary">"Start"</button>
      </footer>
    </form>
  </dialog.Dialog>
}
