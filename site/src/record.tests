import json

const four_clamps: List<Move> = [:clamp(0), :clamp(2), :clamp(3), :clamp(4)]

// How many moves Undo leaves, of none to four.
fn left_by_undo(rival: Rival) -> List<Int?> {
  List.filled_by(5, made => {
    Record { rival, moves: four_clamps[..made] }.undone().map(record => Int(record.moves.size))
  })
}

test "Undo goes back to just before a person's last move" {
  expect left_by_undo(:friend) == [none, 0, 1, 2, 3]
  expect left_by_undo(:computer(:operator)) == [none, 0, 0, 2, 2]
}

test "a move and its Undo keep the deal, the rival, the rules and the earlier moves" (
  seed: u32,
  rival: Rival,
  rules: Rules,
) {
  record = Record { seed, rival, rules, moves: four_clamps }
  later = record.followed_by(:clamp(9))
  expect later == Record { seed, rival, rules, moves: four_clamps + [Move.clamp(9)] }
  expect later.undone() == record
}

test "a replay starts from its own seed's deal" (seed: u32, rules: Rules) {
  expect Record { seed, rules }.replay().game == deal(seed, rules: rules)
  expect Record { seed, rules, moves: four_clamps }.replay().turns[0].before
    == deal(seed, rules: rules)
}

test "a record reads back as it was saved" (record: Record) {
  expect json.try_decode<Record>(json.encode(record)) == record
}

test "a sound save is read and written with no field for damage" {
  text = `{"seed":7,"rival":"friend","moves":[{"clamp":0},{"clamp":2}],"rules":"revised"}`
  record = json.decode<Record>(text)
  expect record.replay().turns.size == 2 and record.replay().dropped_turn is none
  expect json.encode(record) == text
}
