// Directory assistance, which searches on the player's behalf for as long as it's showing.
import ./advice { Tip }
import ./game { Game }
import ./hand
import ./session
import ./thinking { think }
import ./words

pub view Assistance() {
  if session.is_players_turn {
    <Tips game={session.position}/>
  } else {
    <p class="muted">"There's advice here whenever it's your move."</p>
  }
}

view Tips(game: Game) {
  var found: (Game, List<Tip>)? = none

  task look {
    restart on game

    search = await think(game, advice.foresight, :all_allowed)
    @found = (search.game, advice.tips(search))
  }

  if @found is some((searched, tips)) and searched == game {
    <p class="muted">"The best orderings over the next three turns. Pick one to try it."</p>
    for at, tip in tips key at { <TipButton game={game} tip={tip}/> }
  } else {
    <p class="muted">"Searching…"</p>
  }
}

view TipButton(game: Game, tip: Tip) {
  is_good = if tip.winner is some(winner) { winner == game.to_move } else { tip.profit > 0 }

  <button
    class="plain tip"
    aria-pressed={hand.trial == tip.move}
    on.click={hand.try_move(tip.move)}
  >
    <strong>{words.proposal(game, tip.move)}</strong>
    <span class="outcome" class.good={is_good}>{outcome(game, tip)}</span>
    for at, turn in tip.sequel key at {
      <small class="book-{turn.before.to_move.name}">
        {words.proposal(turn.before, turn.move)}
      </small>
    }
  </button>
}

fn outcome(game: Game, tip: Tip) -> Text {
  if tip.winner is some(winner) {
    return if winner == game.to_move { "wins" } else { "loses" }
  }

  if tip.profit == 0 { return "even" }
  "{words.pages(tip.profit.abs())} {if tip.profit > 0 { "up" } else { "down" }}"
}
