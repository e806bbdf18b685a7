// Tells a player why the game isn't as they left it.
import ./session

pub view Damage() {
  if session.is_unreadable {
    <Report>"Your saved game couldn't be read, so this is a new one."</Report>
  } else if session.dropped_turn is some(turn) {
    <Report>"Your saved game was damaged, so turn {turn} and any after it were dropped."</Report>
  }
}

view Report(children: view()) {
  <p class="damage" role="alert">children()</p>
}
