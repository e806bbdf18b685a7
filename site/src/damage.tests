import test_tabs { BrowserTab, css, open_tab, role, wait }
import ./game { Game, Move, Rules }
import ./playing { count, grips, headline, history, mute, open_game, open_save, press_keys, tuck }
import ./positions { game_after, idle, opening_grips, short_game, short_grips, trainee_moves }
import ./record { Rival }

with test_tabs

const unreadable = "Your saved game couldn't be read, so this is a new one."

fn dropped(turn: Int) -> Text {
  "Your saved game was damaged, so turn {turn} and any after it were dropped."
}

// A screen reader announces these as they appear.
fn alerts(tab: BrowserTab) -> List<Text> { tab.texts(role(:alert)) }

test "a save that can't be read is reported until a move is made" {
  tab = open_save("not JSON")
  expect grips(tab) == opening_grips and alerts(tab) == [unreadable]
  tuck(tab, "Florists")
  expect alerts(tab) == []
  tab.reload()
  expect alerts(tab) == []
}

test "a move clears the report even if it can't be saved" {
  tab = if each(true, false) { open_save("not JSON") } else { open_game(spoiled_game) }
  tab.set_storage_full(true)
  expect tab.has_text(css("main"), "Your saved game")
  tuck(tab, "Anvils")
  expect not tab.has_text(css("main"), "Your saved game")
}

test "a first visit or a sound save reports nothing" {
  tab = if each(true, false) { open_tab("/") } else { open_game(short_game) }
  expect alerts(tab) == [] and not tab.has_text(css("main"), "saved game")
}

// The third move has Yellow tuck Novak, which is White's page.
const spoiled_game: List<Move> = short_game + [:slide(2, :tuck), :clamp(0)]

test "a move against the rules is reported by its turn, until Undo" {
  tab = open_game(spoiled_game)
  expect grips(tab) == short_grips and alerts(tab) == [dropped(3)]
  tab.click("Undo")
  expect history(tab) == ["Yellow tucked Florists under Patel."]
  expect alerts(tab) == []
}

test "play goes on from just before a move against the rules, and a move clears its report" {
  tab = open_game([:slide(2, :tuck), :clamp(3)])
  expect grips(tab) == opening_grips and alerts(tab) == [dropped(1)]
  tuck(tab, "Florists")
  expect headline(tab) == "White to move" and alerts(tab) == []
}

test "the computer's move doesn't clear the report" {
  tab = open_game([:slide(7, :tuck), :slide(0, :tuck)], rival: :computer(:trainee))
  expect headline(tab) == "The Trainee is counting…" and alerts(tab) == [dropped(2)]
  wait(5s)
  expect headline(tab) == "Your move" and history(tab).size == 2
  expect alerts(tab) == [dropped(2)]
}

// A move that's against the rules in this position, by each way that there is.
fn forbidden_moves(game: Game) -> List<Move> {
  leaves = game.column.leaves
  rivals = leaves.find_where(leaf => leaf.book != game.to_move) else 0
  shallow = leaves.find_where(leaf => leaf.book == game.to_move and leaf.depth == 1) else 0
  moves: List<Move> = [
    :slide(rivals, :tuck),
    :slide(shallow, :withdraw),
    :clamp(game.column.clamps.of(game.to_move)),
    :pull,
  ]
  moves.filter(move => not game.allows(move))
}

test "at any stage of a game, a save is reported just when it lost a turn, and by that turn" {
  set_time_limit(120s)
  sound = trainee_moves(1, each(0, 1, 18, 200))
  rival = each(Rival.friend, Rival.computer(:trainee))
  faults = forbidden_moves(game_after(1, sound))
  (moves, expected) = match faults.get(each(0..=faults.size)) {
    some(fault) => (sound + [fault, Move.clamp(9)], List.filled(1, dropped(sound.size + 1)))
    none => (sound, List<Text>())
  }

  tab = open_game(moves, rival: rival)
  expect history(tab).size == sound.size and alerts(tab) == expected

  // The computer may answer meanwhile, and save the game again.
  wait(3s)
  expect alerts(tab) == expected
  tab.reload()
  expect alerts(tab) == expected
}

test "any save that can't be read gives way to a new game and a report, and again after a reload" {
  text = each("", "null", "not JSON", `{"seed":-1}`, `{"moves":[{"clamp":99}]}`, `{"moves":["pu`)
  tab = open_save(text)
  expect grips(tab) == opening_grips and alerts(tab) == [unreadable]
  tab.reload()
  expect grips(tab) == opening_grips and alerts(tab) == [unreadable]
}

type Deed = try_move | toggle_sound | read_rules | decline_game | move | undo | start_game

test "only a move, an Undo or a new game clears a report, and then in every tab" {
  set_time_limit(120s)
  (tab, report) = match each(0..3) {
    0 => (open_save("not JSON"), Text(unreadable))
    1 => (open_game(spoiled_game), dropped(3))
    else =>
      (open_game([:slide(7, :tuck), :slide(0, :tuck)], rival: :computer(:trainee)), dropped(2))
  }

  other = open_tab("/")
  mute(tab)
  wait(3s)
  could_undo = tab.is_enabled("Undo")
  deed = each(Deed.all)
  match deed {
    :try_move => press_keys(tab, "down escape")
    :toggle_sound => for button in ["Unmute", "Mute"] { tab.click(button) }
    :read_rules => for button in ["Rules", "Back to the books"] { tab.click(button) }
    :decline_game => for button in ["New game", "Not now"] { tab.click(button) }
    :move => tuck(tab, "Anvils")
    :undo => tab.press("u")
    :start_game => for button in ["New game", "Start"] { tab.click(button) }
  }

  wait(3s)
  is_cleared = deed is :move | :start_game or (deed == :undo and could_undo)
  for shown in [tab, other] {
    expect alerts(shown) == if is_cleared { [] } else { [report] }
  }
}

test "a damaged save keeps its rules and its report through the computer's tenth move and a reload" {
  (rules, note) =
    each((Rules.revised, "10 turns until the snap"), (Rules.original, "Old rules: no snap"))
  tab = open_game(idle(9) + [Move.slide(0, :withdraw)], rival: :computer(:trainee), rules: rules)
  wait(5s)
  tab.reload()
  expect history(tab).size == 10 and count(tab) == note and alerts(tab) == [dropped(10)]
}

test "moves after a win by the snap are damage, though an old game of that length is sound" {
  expect alerts(open_game(idle(101))) == [dropped(101)]
  expect alerts(open_game(idle(101), rules: :original)) == []
}
