// The scenes in which a pull, a snap or a riffle plays out on the screen, once its turn is saved.
import ./game { Game }
import ./record { Turn }

// `is_slow` is for a beat in which the pages glide slowly enough to be followed.
pub table Beat | headline: Str | time: Duration | is_slow: Bool {
  heave        | "Heave!"      | 1600ms         | false
  taut         | "Snap!"       | 700ms          | false
  trade        | "Snap!"       | 900ms          | true
  parted       | "Riffle!"     | 800ms          | false
  riffle       | "Riffle!"     | 1000ms         | true
}

pub data Scene { beat: Beat, game: Game }

pub fn scenes_of(turn: Turn, reduces_motion: Bool) -> List<Scene> {
  var scenes = List<Scene>()
  if turn.move == :pull { scenes.push(Scene { beat: :heave, game: turn.before }) }
  if reduces_motion { return scenes }

  aftermath = turn.aftermath()
  if aftermath.snap is some(snap) {
    scenes.push(Scene { beat: :taut, game: snap.before })
    scenes.push(Scene { beat: :trade, game: snap.after })
  }

  if aftermath.riffle is some(riffle) {
    if turn.move == :pull { scenes.push(Scene { beat: :parted, game: riffle.before }) }
    scenes.push(Scene { beat: :riffle, game: riffle.after })
  }

  scenes
}
