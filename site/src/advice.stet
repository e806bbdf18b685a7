// Turns a search into advice: the best few moves, each with the play that's expected to follow it.
import ./column { Book }
import ./game { Game, Move }
import ./record { Turn }
import ./search { Search }

pub const foresight = 3
const tips_offered = 3

// `profit` is the pages taken less the pages lost, by the end of the sequel.
pub data Tip { move: Move, sequel: List<Turn>, profit: Int, winner: Book? }

pub fn tips(found: Search) -> List<Tip> {
  claim every tip in result { found.game.allows(tip.move) }

  // There are three, and any move that the search values more than a tip is offered before it.
  claim result.size == min(3, found.plans.size)
  claim every at, tip in result {
    any own in found.plans {
      own.move == tip.move and every other in found.plans {
        other.value <= own.value or any earlier in 0..at { result[earlier].move == other.move }
      }
    }
  }

  var plans = found.plans.sorted_by(plan => -plan.value)
  plans.truncate(tips_offered)
  plans.map(plan => tip_for(found.game, plan.move))
}

fn tip_for(start: Game, move: Move) -> Tip {
  claim result.move == move

  var game = start.after(move), sequel = List<Turn>()
  for turns_left in reverse 1..foresight {
    best = search.finished(game, turns_left).plans.max_by(plan => plan.value) else break
    sequel.push(Turn { before: game, move: best.move })
    game = game.after(best.move)
  }

  profit = game.lead(start.to_move) - start.lead(start.to_move)
  Tip { move, sequel, profit, winner: game.winner }
}
