// The race to ten pages, the state of the glue, and the count to the snap.
import ./column { Book }
import ./game { Game, pages_to_win }
import ./names
import ./words

pub view Scoreboard(game: Game) {
  <div class="scoreboard">
    <Score book={:yellow} gained={game.gained.yellow}/>
    <p class="glue">
      <span>"Glue bears " <strong>"{game.glue()}"</strong> " a page "</span>
      if words.glue_note(game) is some(note) { <small>{note}</small> }
    </p>
    <p class="count" class.near={game.threatened_row() is not none}>{words.snap_note(game)}</p>
    <Score book={:white} gained={game.gained.white}/>
  </div>
}

view Score(book: Book, gained: Int) {
  <div class="score book-{book.name}">
    <p>
      "{names.color(book)} "
      <strong>"{gained}"</strong> <small>
        if gained > pages_to_win { " pages" } else { " of {pages_to_win}" }
      </small>
    </p>
    <div class="slots" aria-hidden="true">
      for slot in 0..pages_to_win { <span class.won={slot < gained}></span> }
    </div>
  </div>
}
