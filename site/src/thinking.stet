import ./game { Game }
import ./search { Foresight, Search }

// Runs a search to its end, pausing after each move so that the page stays responsive.
pub fn think(game: Game, foresight: Foresight) -> Search {
  claim result.is_done() and result.game == game and result.foresight == foresight

  var search = Search(game, foresight)
  while not search.is_done() {
    search.step()
    await sleep(1ms)
  }

  search
}
