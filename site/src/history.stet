// Lists the turns so far, with the latest first.
import ./session
import ./words

pub view History() {
  if session.turns.is_empty() { <p class="muted">"Nobody has moved yet."</p> }
  <ol class="history" reversed>
    for at, turn in session.turns.reversed() key at {
      <li
        class="book-{turn.before.to_move.name}"
        class.pull={turn.move == :pull}
        class.snap={turn.has_snap()}
      >
        {words.report(turn, session.current)}
      </li>
    }
  </ol>
}
