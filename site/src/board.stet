// The drawing of the two books, with every number that decides a pull.
import ./books { Cover, Shading, Sheet }
import ./clamp { Clamp, Pressure }
import ./column { Book }
import ./game { Game }
import ./gauges { Strap, Teeth }
import ./grip
import ./hand
import ./layout { half_width }
import ./motion
import ./session

fn is_movable(book: Book) -> Bool { session.is_players_turn and book == session.position.to_move }

pub view Board(game: Game) {
  // On a narrow screen the spines are sliced off, so that the numbers stay large enough to read.
  <svg
    id="board"
    class.pulling={session.pulling is not none}
    viewBox="{-half_width} 0 {2.0 * half_width} {layout.height}"
    preserveAspectRatio="xMidYMid slice"
    role="group"
    aria-label="The two books"
  >
    for book in Book.all {
      <Shading book={book}/>
      <Pressure row={game.column.clamps.of(book)}/>
    }
    <Sheets game={game}/>
    for book in Book.all {
      <Cover book={book} page_count={game.column.leaves.count(leaf => leaf.book == book)}/>
      <Clamp
        book={book}
        row={game.column.clamps.of(book)}
        class.movable={is_movable(book)}
        class.held={is_movable(book) and hand.trial is some(:clamp(_))}
        on.click={if is_movable(book) { hand.try_clamp(0) }}
      />
    }
    <g class="gauges">
      for contact in grip.contacts(game.column) { <Teeth column={game.column} contact={contact}/> }
      for bundle in game.bundles() { <Strap bundle={bundle}/> }
    </g>
  </svg>
}

// The pages are drawn in the order of their ids, so that none is ever moved within the document.
view Sheets(game: Game) {
  for row in layout.rows_by_id(game.column) key game.column.leaves[row].id {
    leaf = game.column.leaves[row]
    <Sheet
      leaf={leaf}
      pose={motion.poses[leaf.id]}
      is_tearing={grip.is_torn(game.column, game.glue(), row)}
      class.movable={is_movable(leaf.book)}
      class.held={hand.held_leaf == leaf.id}
      class.latest={session.turns.last()?.slid_leaf() == leaf.id}
      on.click={hand.try_leaf(leaf.id)}
    />
  }
}
