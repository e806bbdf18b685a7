// The drawing of the two books, with every number that decides a pull.
import ./books { Cover, Shading, Sheet }
import ./clamp { Clamp, Pressure }
import ./column { Book }
import ./drag
import ./game { Game }
import ./gauges { SnapMark, Strap, Teeth }
import ./grip
import ./hand
import ./layout { half_width }
import ./motion
import ./session
import ./sums
import ./words

fn is_movable(book: Book) -> Bool { session.is_players_turn and book == session.position.to_move }

pub view Board(game: Game) {
  threatened = game.threatened_row()

  // On a narrow screen the spines are sliced off, so that the numbers stay large enough to read.
  <svg
    id="board"
    class.pulling={session.scene?.beat == :heave}
    class.riffling={session.scene?.beat == :riffle}
    viewBox="{-half_width} 0 {2.0 * half_width} {layout.height}"
    preserveAspectRatio="xMidYMid slice"
    role="group"
    aria-label="The two books"
    on.pointermove={drag.follow(event)}
    on.touchmove={drag.on_touch_move(event)}
    on.pointerup={drag.on_pointer_up(event)}
    on.pointerleave={drag.on_pointer_leave(event)}
    on.pointercancel={drag.on_pointer_cancel()}
    on.touchend={drag.on_touch_end(event)}
    on.touchcancel={drag.interrupt()}
  >
    for book in Book.all {
      <Shading book={book}/>
      <Pressure row={game.column.clamps.of(book)}/>
    }
    <Sheets game={game}/>
    for book in Book.all {
      <Cover book={book} page_count={game.column.leaves.count(leaf => leaf.book == book)}/>
      <Clamp
        id="clamp-{book.name}"
        book={book}
        row={game.column.clamps.of(book)}
        class.movable={is_movable(book)}
        class.held={is_movable(book) and hand.trial is some(:clamp(_))}
        on.pointerdown={
          if is_movable(book) { drag.begin(:clamp(game.column.clamps.of(book)), event) }
        }
      />
    }
    <g class="gauges">
      for contact in grip.contacts(game.column) {
        <Teeth column={game.column} contact={contact} is_threatened={threatened == contact.row}/>
      }
      if threatened is some(row) {
        <SnapMark row={row} label="A snap here would trade {words.pair(game.snap_pages())}"/>
      }
      for bundle in game.bundles() {
        <Strap bundle={bundle} is_explained={bundle == sums.explained}/>
      }
    </g>
  </svg>
}

// The pages are drawn in the order of their ids, so that none is ever moved within the document.
view Sheets(game: Game) {
  for row in layout.rows_by_id(game.column) key game.column.leaves[row].id {
    leaf = game.column.leaves[row]
    <Sheet
      id="leaf-{leaf.id}"
      leaf={leaf}
      pose={motion.poses[leaf.id]}
      is_tearing={grip.is_torn(game.column, game.glue(), row)}
      class.movable={is_movable(leaf.book)}
      class.held={hand.held_leaf == leaf.id}
      class.latest={session.turns.last()?.slid_leaf() == leaf.id}
      on.pointerdown={if is_movable(leaf.book) { drag.begin(:leaf(leaf.id), event) }}
      on.pointerenter={sums.point_at(leaf.id)}
      on.pointerleave={if not event.touch { sums.point_at(none) }}
    />
  }
}
