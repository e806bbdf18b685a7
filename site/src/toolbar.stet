// The buttons that aren't moves.
import icons { Icon }
import ./hand
import ./session
import ./sound

pub view Toolbar(on.new_game, on.help) {
  <div class="toolbar">
    <button class="ghost small" on.click={on.help()}><Icon name={icons.book_open}/>"Rules"</button>
    <button class="ghost small" disabled={not session.can_undo} on.click={hand.undo()}>
      <Icon name={icons.undo_2}/>"Undo"
    </button>
    <button class="ghost small" on.click={on.new_game()}>
      <Icon name={icons.shuffle}/>"New game"
    </button>
    <button
      class="ghost small"
      aria-label={if sound.is_on { "Mute" } else { "Unmute" }}
      on.click={sound.toggle()}
    >
      <Icon name={if sound.is_on { icons.volume_2 } else { icons.volume_x }}/>
    </button>
  </div>
}
