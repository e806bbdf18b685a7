// Looks a few turns ahead for orderings that pay. The opponent and the player's advice both use it.
import ./column { ClampRow, Slide, leaf_count }
import ./game { Game, Move }
import ./grip { Bundle }

// How many turns a search looks at, counting both books'.
pub type Foresight = Int where 1 <= it <= 4

// Positions are valued in hundredths of a page.
const page_value = 100
const winning_value = 10_000
const beyond_any_value = 2 * winning_value

// A pull that's ready is nearly as good as taken, while one that threatens can still be dodged.
const ready_value = 85
const threat_value = 40
const most_strain = 25

pub data Plan { move: Move, value: Int }

// Counts both sides of a pull. It pays if it wins, or else takes more than it loses.
pub fn pull_pays(game: Game) -> Bool {
  spec me = game.to_move
  claim result
    == (game.allows(:pull) and match game.after(:pull).winner {
      some(winner) => winner == me
      none => game.after(:pull).lead(me) > game.lead(me)
    })

  if not game.allows(:pull) { return false }
  if game.after(:pull).winner is some(winner) { return winner == game.to_move }
  tally = game.tally(game.to_move)
  tally.takes > tally.loses
}

// Which pulls a search tries, for both books. The computer calls only those that pay, but a person
// may call any, and even one that loses pages can save a game.
pub type Pulls = all_allowed | paying

pub fn is_tried(game: Game, move: Move, pulls: Pulls) -> Bool {
  if move == :pull and pulls == :paying { pull_pays(game) } else { game.allows(move) }
}

// The forcing moves come first, which lets the search skip more of the others.
const all_moves = list_moves()

fn list_moves() -> List<Move> {
  claim every move: Move { result.has(move) }

  var moves: List<Move> = [:pull]
  for row in reverse 0..leaf_count {
    for slide in Slide.all { moves.push(:slide(row, slide)) }
  }

  for row in reverse 0..leaf_count {
    if ClampRow.of(row) is some(top) { moves.push(:clamp(top)) }
  }

  moves
}

// A search goes one move at a time, so that the page can draw in between.
pub type Search {
  pub readonly game: Game,
  pub readonly foresight: Foresight,
  pub readonly pulls: Pulls,
  waiting: List<Move>,
  pub readonly plans: List<Plan> = [],
}
  claim every move in @waiting { is_tried(@game, move, @pulls) }
  claim every plan in @plans { is_tried(@game, plan.move, @pulls) }

  // No move that should be tried is left out.
  claim every move: Move {
    if is_tried(@game, move, @pulls) { @waiting.has(move) or @plans.any(plan => plan.move == move) }
  }

pub fn Search.new(take game: Game, foresight: Foresight, pulls: Pulls) -> Search {
  waiting = all_moves.filter(move => is_tried(game, move, pulls))
  Search { game, foresight, pulls, waiting }
}

pub fn Search.is_done(self) -> Bool {
  // By then it has tried every move that's allowed, but for any pull that it was told to leave out.
  claim if result {
    every move: Move {
      @plans.any(plan => plan.move == move)
        == (@game.allows(move) and (@pulls == :all_allowed or move != :pull or pull_pays(@game)))
    }
  }

  @waiting.is_empty()
}

pub fn Search.step(edit self) {
  move = @waiting.pop() else return
  after = @game.after(move)
  value = -best_value(after, @pulls, @foresight - 1, -beyond_any_value, beyond_any_value)
  @plans.push(Plan { move, value })
}

pub fn finished(game: Game, foresight: Foresight, pulls: Pulls = :all_allowed) -> Search {
  var search = Search(game, foresight, pulls)
  while not search.is_done() { search.step() }
  search
}

// Negamax with alpha-beta pruning. The value is for the book whose turn it is.
fn best_value(game: Game, pulls: Pulls, turns: Int, floor: Int, ceiling: Int) -> Int {
  if turns == 0 or game.winner is not none { return estimate(game) }
  var best = floor
  for move in all_moves {
    if not is_tried(game, move, pulls) { continue }
    best = max(best, -best_value(game.after(move), pulls, turns - 1, -ceiling, -best))
    if best >= ceiling { break }
  }

  best
}

fn estimate(game: Game) -> Int {
  me = game.to_move
  if game.winner is some(winner) {
    // An earlier win is better, or a book that's sure of winning might put it off forever.
    value = winning_value - min(game.turns_taken, winning_value / 2)
    return if winner == me { value } else { -value }
  }

  var profit = 0, pressure = 0
  for bundle in game.bundles() {
    sign = if bundle.book == me { -1 } else { 1 }
    if bundle.tears() { profit += sign * bundle.size() } else { pressure += sign * strain(bundle) }
  }

  pull_value = profit * (if profit > 0 { ready_value } else { threat_value })
  game.lead(me) * page_value + pull_value + pressure
}

// Squaring makes one bundle that's close to tearing count for more than several that are loosely
// held.
fn strain(bundle: Bundle) -> Int {
  bundle.size() * most_strain * bundle.held * bundle.held / (bundle.bears * bundle.bears)
}
