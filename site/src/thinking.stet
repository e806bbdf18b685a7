import ./game { Game }
import ./search { Foresight, Pulls, Search }

// Runs a search to its end, pausing after each move so that the page stays responsive.
pub fn think(game: Game, foresight: Foresight, pulls: Pulls) -> Search {
  claim result.is_done() and result.game == game and result.foresight == foresight
  claim result.pulls == pulls

  var search = Search(game, foresight, pulls)
  while not search.is_done() {
    search.step()
    await sleep(1ms)
  }

  search
}
