// Riffles two new books together.
import random
import ./column { Book, Both, Column, Leaf, leaf_count, leaves_per_book }
import ./game { Game, Rules }

// Fewer bundles than this make a slow opening.
const fewest_bundles = 13

// The same seed always gives the same opening.
pub fn deal(seed: u32, rules: Rules = :revised) -> Game {
  claim result.turns_taken == 0 and result.winner is none and result.rules == rules
  claim result.quiet_turns == 0
  claim every bundle in result.bundles() { not bundle.tears() }

  var books = List.filled_by(leaf_count, row => Book.all[row % 2])
  var rng = random.new(seed)
  loop {
    rng.shuffle(edit books)
    game = Game(Column(numbered(books), Both { yellow: 6, white: 1 }), rules)
    if is_fair(game) { return game }
  }
}

// The yellow pages get the first ids, and each book's ids go up from its top page.
fn numbered(books: [Book]) -> List<Leaf> {
  var next_id = Both { yellow: 0, white: leaves_per_book }, leaves = List<Leaf>()
  for book in books {
    leaves.push(Leaf { id: next_id.of(book), book })
    next_id.set(book, next_id.of(book) + 1)
  }

  leaves
}

fn is_fair(game: Game) -> Bool {
  bundles = game.bundles()
  lone = bundles.filter(bundle => bundle.size() == 1)
  bundles.size >= fewest_bundles
    and bundles.all(bundle => not bundle.tears())
    and 2 * lone.count(bundle => bundle.book == :yellow) == lone.size
}

test "a deal has every page once, with each book in order" (seed: u32) {
  leaves = deal(seed).column.leaves.sorted_by(leaf => Int(leaf.book))
  expect leaves.map(leaf => leaf.id) == List.filled_by(leaf_count, id => Int(id))
}

expect deal(1) == deal(1) and deal(1) != deal(2)
