// Says whose turn it is, and offers that player's moves.
import icons { Icon }
import ./column { Book, ClampRow, Row, Slide }
import ./game { Aftermath, Game, Move }
import ./hand
import ./names
import ./search
import ./session
import ./words

pub view Controls(on.new_game) {
  game = session.scene?.game else session.position

  <section
    id="controls"
    class="book-{(game.winner else game.to_move).name}"
    tabindex="-1"
    aria-label="This turn"
  >
    <p class="news" role="status">
      if session.turns.last() is some(turn) {
        {words.report(turn, session.current)}
      } else {
        "Grip a white bundle until its strap turns red. Then pull, if it hasn't slipped away."
      }
    </p>
    if session.scene is some(scene) {
      <h2 class="heave">{scene.beat.headline}</h2>
    } else if game.winner is some(winner) {
      <Ending winner={winner}/>
      <button class="primary" on.click={on.new_game()}>"Play again"</button>
    } else if session.thinker is some(level) {
      <h2>"The {level.title} is counting…"</h2>
      <Forecast when="For you, a pull now" game={game} book={:yellow}/>
      <button disabled>"Please hold"</button>
    } else if hand.trial is some(move) {
      <Trying move={move}/>
    } else {
      <Choosing/>
    }
  </section>
}

view Choosing() {
  game = session.position

  <hgroup>
    <h2>
      if session.current.rival == :friend {
        "{names.color(game.to_move)} to move"
      } else {
        "Your move"
      }
    </h2>
    <p class="prompt">"Pick a {game.to_move.name} page to tuck or withdraw."</p>
  </hgroup>
  <Forecast when="A pull now" game={game} book={game.to_move}/>
  <div class="buttons">
    <button on.click={hand.try_clamp(0)}>"Move clamp"</button>
    <button
      class.primary={search.pull_pays(game)}
      disabled={not game.allows(:pull)}
      on.click={session.play(:pull)}
    >
      "Call a pull"
    </button>
  </div>
}

view Trying(move: Move) {
  <h2>{words.proposal(session.position, move)}</h2>
  match move {
    :slide(row, slide) => <SlideChoice row={row} chosen={slide}/>
    :clamp(row) => <ClampChoice row={row}/>
    :pull if hand.can_confirm => <p class="prompt">"Every red bundle changes books."</p>
    :pull => <p class="prompt">"You can pull once a rival bundle is red."</p>
  }
  if hand.aftermath is some(aftermath) and aftermath.snap is some(snap) {
    <p class="forecast">
      "The snap would trade " <b>{words.pair(snap.pages)}</b>
      <Upshot aftermath={aftermath}/>
    </p>
  } else {
    <Forecast when={forecast_subject(move)} game={hand.shown} book={session.position.to_move}/>
  }
  <div class="buttons">
    <button on.click={hand.cancel()}>"Cancel"</button>
    <button id="confirm" class="primary" disabled={not hand.can_confirm} on.click={hand.confirm()}>
      "Make this move"
    </button>
  </div>
}

// Until the clamp in hand has left its row, there's no move for a pull to come after.
fn forecast_subject(move: Move) -> Str {
  if move == :pull { return "This pull" }
  if hand.can_confirm { "A pull after this" } else { "A pull now" }
}

view SlideChoice(row: Row, chosen: Slide) {
  <div class="segmented" role="group" aria-label="Direction">
    for slide in [Slide.withdraw, Slide.tuck] {
      <button
        aria-pressed={slide == chosen}
        disabled={not session.position.column.can_slide(row, slide)}
        on.click={hand.try_slide(slide)}
      >
        if slide == :tuck {
          "Tuck" <Icon name={icons.arrow_down_right}/>
        } else {
          <Icon name={icons.arrow_up_left}/> "Withdraw"
        }
      </button>
    }
  </div>
}

view ClampChoice(row: ClampRow) {
  <div class="buttons">
    <button disabled={row == 0} on.click={hand.try_clamp(-1)}>
      <Icon name={icons.arrow_up}/>"Raise"
    </button>
    <button disabled={ClampRow.of(row + 1) is none} on.click={hand.try_clamp(1)}>
      <Icon name={icons.arrow_down}/>"Lower"
    </button>
  </div>
}

// What a pull by the book that's to move would do, as this book sees it.
view Forecast(when: Str, game: Game, book: Book) {
  tally = game.tally(book)

  <p class="forecast">
    "{when} would "
    <strong class.gain={tally.takes > 0}>"take {tally.takes}"</strong>
    " and "
    <strong class.loss={tally.loses > 0}>"lose {tally.loses}"</strong>
    <Upshot aftermath={game.pull_aftermath()}/>
  </p>
}

view Upshot(aftermath: Aftermath) {
  if aftermath.riffle is not none { <b>", and bring a riffle"</b> }
  if aftermath.winner is some(book) { <b>", and {names.color(book)} would win"</b> }
}

view Ending(winner: Book) {
  gained = session.position.gained
  is_by_snap = session.turns.last()?.has_snap() == true

  <h2>"The {names.title(winner)} win"</h2>
  <p class="prompt">
    if is_by_snap { "The snap won it. " }
    "They gained {words.pages(gained.of(winner))} to {gained.of(winner.rival())}"
    if gained.yellow == gained.white {
      ", and a tie goes to the book that {if is_by_snap { "just moved" } else { "called the pull" }}."
    } else {
      ", in {session.position.turns_taken} turns."
    }
  </p>
}
