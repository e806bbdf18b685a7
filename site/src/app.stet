import ./board { Board }
import ./controls { Controls }
import ./hand
import ./scoreboard { Scoreboard }

view Page() {
  <main class="dark">
    <header>
      <h1>"Leaves That Will Not Part"</h1>
      <p>"A tug-of-war for two phone books. Steal ten pages to win."</p>
    </header>
    <div class="desk">
      <Scoreboard game={hand.shown}/>
      <Board game={hand.shown}/>
    </div>
    <div class="turn"><Controls/></div>
  </main>
}
