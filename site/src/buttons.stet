// The page's two groups of buttons.
import icons { Icon }
import ./aim
import ./chimes
import ./help { Help }
import ./lamp
import ./link
import ./new_game { NewGame }
import ./rules/record { Setup }
import ./session
import ./turntable

pub view GameButtons() {
  var proposal: Setup? = link.on_linked_seed(session.setup)
  var shows_help = false

  fn close_new_game() {
    @proposal = none
    link.forget()
  }

  <div class="controls">
    <button disabled={not session.can_undo} on.click={session.undo()}>
      <Icon name={icons.undo_2}/>"Undo"
    </button>
    <button
      disabled={not session.awaits_person}
      aria-busy={aim.suggest.running}
      on.click={aim.suggest()}
    >
      <Icon name={icons.lightbulb}/>"Hint"
    </button>
    <button
      class.primary={session.outcome is not none}
      on.click={@proposal = new_game.on_another_seed(session.setup)}
    >
      <Icon name={icons.gem}/>"New game"
    </button>
    <button on.click={@shows_help = true}><Icon name={icons.book_open}/>"How to play"</button>
    if session.setup.seed_number is some(number) {
      <button on.click={link.copy_to_clipboard(number, session.setup.funnel)}>
        <Icon name={icons.link}/>"Copy link"
      </button>
    }
    if session.outcome is not none {
      <button on.click={@proposal = session.setup.rematch()}>
        <Icon name={icons.repeat}/>"Rematch"
      </button>
    }
  </div>
  if @shows_help { <Help on.close={@shows_help = false}/> }
  if @proposal is some(proposal) {
    <NewGame proposal={proposal} on.close={close_new_game()}/>
  }
}

pub view ViewButtons() {
  <div class="view-buttons" role="group" aria-label="View">
    if session.outcome is not none {
      <button class="ghost worded" aria-pressed={lamp.is_rainbow} on.click={lamp.toggle_rainbow()}>
        <Icon name={icons.rainbow}/>"Rainbow light"
      </button>
    }
    <IconButton label="Turn left" on.click={turntable.turn_left()}>
      <Icon name={icons.rotate_cw}/>
    </IconButton>
    <IconButton
      label="View from above"
      aria-pressed={turntable.is_overhead}
      on.click={turntable.toggle_overhead()}
    >
      <Icon name={icons.grid_3x3}/>
    </IconButton>
    <IconButton label="Turn right" on.click={turntable.turn_right()}>
      <Icon name={icons.rotate_ccw}/>
    </IconButton>
    <IconButton label={if chimes.is_on { "Mute" } else { "Unmute" }} on.click={chimes.toggle()}>
      <Icon name={if chimes.is_on { icons.volume_2 } else { icons.volume_x }}/>
    </IconButton>
  </div>
}

view IconButton(label: Str, children: view(), ...button) {
  <button class="ghost icon" aria-label={label} data-tip={label} ...>children()</button>
}
