// The rules, in brief and in full.
import widgets/dialog
import widgets/shortcuts
import ./keys
import ./rules/game { caps_each, cooling_cubes, cubes_each }
import ./session

pub view Legend() {
  <ul class="legend">
    <li><i class="dot"></i>"A dot marks an edge where a cube can grow."</li>
    <li>
      <i class="bead" aria-hidden="true">"3"</i>
      if session.outcome is none {
        "Beads count a longest staircase, through the player’s newest cube if that’s on one."
      } else {
        "Beads count a longest staircase that ends highest, which is what the result goes by."
      }
    </li>
    <li>
      <i class="bead white" aria-hidden="true">"3"</i>"A white bead is a step that you can grow on."
    </li>
    <li><i class="frame"></i>"A pink frame is a rival’s cube that you can cap."</li>
    <li><i class="flaw"></i>"A dark, cracked column is a flaw, where nothing grows."</li>
  </ul>
}

pub view Help(on.close) {
  <dialog.Dialog class="help" aria-label="How to play" on.close={on.close()}>
    <h2 tabindex="-1" autofocus>"How to play"</h2>
    <p>
      "Bismuth grows faster at its rim than at its center, which leaves a stepped hollow. "
      "Take turns adding one cube, until each of you has placed {cubes_each}."
    </p>
    <Rule title="Climb" stacks={["sg", "ssg", "sssg", "ssss"]}>
      "Your score is your longest staircase: uncovered cubes of your own sheen, each exactly one "
      "level above the last, and next to it or diagonal to it. If the lengths tie, the staircase "
      "that ends higher wins."
    </Rule>
    <Rule title="Keep to the rim rule" stacks={["s", "sso", "sssoo"]}>
      "A cube has to stand on a face that has an exposed edge, or hang from one at the rim. The "
      "center never grows. The first terrace can rise by one level, the second by two, and so on."
    </Rule>
    <Rule title="Cap your rival" stacks={["sg", "ssga", "sssg", "ssss"]}>
      "A cube on top of a rival’s is a cap, and takes that step away. You each have {caps_each}. "
      "The crystal cools at the end, so your last {cooling_cubes} cubes can’t be caps."
    </Rule>
    <Rule title="Work around flaws and spurs" stacks={["s", "ff", "sssss", "ssss"]}>
      "A numbered seed has six flaws and eight spurs. A flaw is a dark, cracked column on which "
      "nothing grows, though an overhang may hang from it. A spur is an extra silver cube. It’s "
      "nobody’s step, and covering it isn’t a cap, but it counts toward its terrace’s height limit."
    </Rule>
    <details>
      <summary>"Keyboard"</summary>
      <p>"Aim with the arrow keys, and press Enter to place a cube."</p>
      <shortcuts.Sheet commands={keys.listed}/>
    </details>
    <footer><button class="primary" on.click={on.close()}>"Got it"</button></footer>
  </dialog.Dialog>
}

// Each stack is drawn from the bottom up, with a letter for each cube: s for silver, g for gold, a
// for azure, f for a flaw, and o for room to grow.
view Rule(title: Str, stacks: [Str], children: view()) {
  <section class="rule">
    <svg viewBox="-0.1 -0.1 {stacks.size}.2 5.2" aria-hidden="true">
      for x, stack in stacks key x {
        for level in 0..stack.size {
          <rect class={cube_class(stack[level])} x={x} y={4 - level} width="1" height="1"/>
          if stack[level] == 'f' {
            <path class="crack" d="M{x}.1 {4 - level}.2l.3 .1 .1 .3 .4 .25m-.4 -.25l.3 -.45"/>
          }
        }
      }
    </svg>
    <h3>{title}</h3>
    <p>children()</p>
  </section>
}

table cube_class(letter: u8) -> Literal {
  'g'  => "gold"
  'a'  => "azure"
  'f'  => "tarnish"
  'o'  => "room"
  else => "silver"
}
