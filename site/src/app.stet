import ./advice
import ./board { Board }
import ./controls { Controls }
import ./damage { Damage }
import ./finale { Finale }
import ./hand
import ./help { Help }
import ./keys
import ./new_game { NewGame }
import ./notes { Notes }
import ./opponent
import ./scoreboard { Scoreboard }
import ./session
import ./toolbar { Toolbar }

// The computer chooses only from a finished search that looked as far ahead as its level does.
claim before opponent.choose(found, level, _) {
  found.is_done() and found.foresight == level.foresight and found.pulls == :paying
}

// The advice promises the best orderings over three turns, whatever either player does.
claim before advice.tips(found) {
  found.is_done() and found.foresight == 3 and found.pulls == :all_allowed
}

view Page() {
  var is_starting = false
  var shows_help = false

  <main class="dark" on.keydown={keys.press(event)}>
    <header>
      <h1>"Leaves That Will Not Part"</h1>
      <p>"A tug-of-war for two phone books. Steal ten pages to win."</p>
      <Toolbar on.new_game={@is_starting = true} on.help={@shows_help = true}/>
    </header>
    <div class="report"><Damage/></div>
    <div class="desk">
      <div class="scores"><Scoreboard game={hand.shown}/></div>
      <div class="drawing">
        <Board game={hand.shown}/>
        if session.scene is none and hand.shown.winner is some(winner) { <Finale winner={winner}/> }
      </div>
    </div>
    <div class="turn"><Controls on.new_game={@is_starting = true}/></div>
    <div class="notes"><Notes/></div>
    if @shows_help { <Help on.close={@shows_help = false}/> }
    if @is_starting { <NewGame on.close={@is_starting = false}/> }
  </main>
}
