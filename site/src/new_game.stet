// Asks who the next game is against.
import widgets/dialog
import ./opponent { Level }
import ./record { Rival }
import ./session

pub view NewGame(on.close) {
  var rival = session.current.rival

  fn start() {
    session.start(@rival)
    on.close()
  }

  <dialog.Dialog class="new-game" aria-label="A new game" on.close={on.close()}>
    <form on.submit={start()}>
      <h2>"Who holds the White Pages?"</h2>
      for level in Level.all {
        <Choice
          rival={:computer(level)}
          title="The {level.title}"
          manner={level.manner}
          chosen={edit @rival}
        />
      }
      <Choice
        rival={:friend}
        title="A friend"
        manner="Take turns on this screen."
        chosen={edit @rival}
      />
      if session.is_under_way {
        <p class="muted">"This ends the game that you're playing."</p>
      }
      <footer>
        <button type="button" on.click={on.close()}>"Not now"</button>
        <button class="primary">"Start"</button>
      </footer>
    </form>
  </dialog.Dialog>
}

view Choice(rival: Rival, title: Str, manner: Str, edit chosen: Rival) {
  // Enter here would send the form, and only Start itself may end a game that's under way.
  <label>
    <input
      type="radio"
      name="rival"
      aria-label={title}
      checked={@chosen == rival}
      autofocus={@chosen == rival}
      on.change={@chosen = rival}
      on.keydown={if event.key == "Enter" and session.is_under_way { event.prevent_default() }}
    />
    {title}
    <small>{manner}</small>
  </label>
}
