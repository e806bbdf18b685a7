import widgets/dialog
import ./session

pub view NewGame(on.close) {
  <dialog.Dialog aria-label="A new game" on.close={on.close()}>
    <form
      on.submit={
        session.start()
        on.close()
      }
    >
      <h2>"Riffle two new books"</h2>
      if session.can_undo and session.position.winner is none {
        <p class="muted">"This ends the game that you're playing."</p>
      }
      <footer>
        <button type="button" on.click={on.close()}>"Not now"</button>
        <button class="primary">"Start"</button>
      </footer>
    </form>
  </dialog.Dialog>
}
