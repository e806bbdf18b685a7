// The rules, as a player reads them.
import widgets/dialog
import widgets/shortcuts
import ./column { clamp_span }
import ./example { Example }
import ./game {
  dry_glue, fewest_contacts, fresh_glue, glue_step, turns_per_glue_step, turns_per_snap,
}
import ./grip { clamp_weight }
import ./keys
import ./session

pub view Help(on.close) {
  <dialog.Dialog class="help" aria-label="How to play" on.close={on.close()}>
    <h2 tabindex="-1" autofocus>"How to play"</h2>
    <p>
      "Interleave two phone books and they'll tear before they part. See that it's the other one that tears."
    </p>
    <Example/>
    <h3>"Grip"</h3>
    <p>
      "Wherever a yellow page touches a white one, the green number is their grip. "
      "It's the notches by which they overlap, times the weight above. Each page weighs 1."
    </p>
    <h3>"Bundles"</h3>
    <p>
      "A book's pages that lie together are a bundle. Its strap shows the grip on it, and then what "
      "its binding bears, which is {fresh_glue} a page at first. That falls by {glue_step} every "
      "{turns_per_glue_step} turns, as far as {dry_glue}. With more grip than it bears, it turns red."
    </p>
    <h3>"On your turn, do one of these"</h3>
    <ul>
      <li>
        <b>"Tuck"</b>
        " a page one notch in, and under any rival page just below it. There are three depths."
      </li>
      <li><b>"Withdraw"</b> " a tucked page one notch, and over any rival page just above it."</li>
      <li>
        <b>"Move your clamp"</b>
        " to any {clamp_span} pages. It adds {clamp_weight} to the weight on each contact between them."
      </li>
      <li>
        <b>"Call a pull,"</b>
        " if a rival bundle is red. Every red bundle changes books, including yours."
      </li>
    </ul>
    <p>"Click a page or your clamp to try a move, or drag it to move at once."</p>
    <h3>"The snap"</h3>
    <p>
      "When {turns_per_snap} turns in a row pass without a page changing books, the rope snaps taut "
      "straight after the last of them. The two pages at the highest grip trade books, whatever the "
      "glue, and of equal grips the lowest in the column is taken. They keep their rows and go to the "
      "first depth, and each book gains a page. A pull or a snap restarts the count. With three turns "
      "or fewer left, arrows point at the contact that it would take."
    </p>
    <h3>"The riffle"</h3>
    <p>
      "When a pull or a snap leaves fewer than {fewest_contacts} contacts, and no winner, the books "
      "are riffled together. They lay one page each in turn, starting with the book that has the top "
      "page. Each keeps its order, and the thicker one's spare pages lie at the foot. Every page goes "
      "to the first depth, while clamps and scores stay. The glue bears {fresh_glue} again, and its "
      "timetable starts over. Neither a snap nor a riffle takes a turn."
    </p>
    if session.position.rules == :original {
      <p>
        <b>"This game was begun under the old rules, so it has no snap and no riffle."</b>
        " A new game has both."
      </p>
    }
    <h3>"Winning"</h3>
    <p>
      "The first book to steal ten pages in all wins. If one pull takes both there, the higher total "
      "wins, and a tie goes to the caller. A snap's page counts too, and ten all then goes to the book "
      "that just moved."
    </p>
    <details>
      <summary>"Keys"</summary>
      <shortcuts.Sheet commands={keys.commands}/>
      <p>"Enter then makes the move."</p>
    </details>
    <button class="primary" on.click={on.close()}>"Back to the books"</button>
  </dialog.Dialog>
}
