// Each player's score and supplies.
import ./rules/game { Player }
import ./session
import ./words

pub view Scoreboard() {
  <div class="scoreboard">
    for player in Player.all {
      <PlayerCard player={player}/>
    }
  </div>
  <div class="report" role="status">
    <h2>{words.headline(session.current, session.setup.seating)}</h2>
    <p>{words.detail(session.current, session.setup.seating)}</p>
  </div>
}

view PlayerCard(player: Player) {
  live steps = session.current.staircase(player)
  live caps = session.current.caps_left(player)

  <section
    class="player {player.name}"
    class.to-move={session.outcome is none and session.current.turn() == player}
    aria-label={player.title}
  >
    <h2>{words.name(player, session.setup.seating)}</h2>
    <p class="score">
      <b>{@steps.size}</b> if @steps.size == 1 { " step" } else { " steps" }
    </p>
    <figure class="levels">
      <figcaption>"Levels"</figcaption>
      <ol class="flight" aria-label="Levels of the staircase">
        for step in @steps key step.level {
          <li style.height="{step.level * 7 + 30}%">{step.level}</li>
        }
      </ol>
    </figure>
    <p class="supplies">
      <span>"{session.current.cubes_left(player).with_noun("cube", "cubes")} left"</span>
      <span class.spent={@caps == 0 or session.current.is_cooling()}>
        {@caps.with_noun("cap", "caps")}
      </span>
    </p>
  </section>
}
