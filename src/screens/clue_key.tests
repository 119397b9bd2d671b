// The key to the clues, which c opens.
import ../book
import ../clues { Clues, Luggage, Remark, Trade }
import ../hotel { Room, door_number }
import ../samples { Minutes }
import ../shifts { Shift }
import ./harness { Game, Inputs, keys_for, screen_after }
import ./reading { evenly_spaced, no_remark, shows_pair }

data Meaning { clue: Text, stands_for: Text }

// Reads the key as a player would. What starts a row is explained by the phrases to its right, and
// by those on the indented rows below it.
fn Game.read_key(edit self) -> List<Meaning> {
  var meanings = List<Meaning>(), stands_for = ""
  for row in @read_page("c") {
    (start, rest) = row.cut_text("  ")
    if not start.is_empty() { stands_for = start }
    for phrase in (rest else "").split_text("  ") {
      if not phrase.is_blank() { meanings.push(Meaning { clue: phrase.trim(), stands_for }) }
    }
  }

  meanings
}

test "the key says that a plumber kneels, and that feeding the ducks gives river slime" {
  lines = screen_after("c").lines().map(line => evenly_spaced(line))
  expect lines.any(line => line.starts_with("scuffed by kneeling") and line.contains("plumber"))
  expect lines.any(line => line.starts_with("river slime") and line.contains("Fed the ducks"))
}

test "the key has every clue once, whole, under what the game takes it to mean, and no more" {
  var game = Game.new(), expected = List<Meaning>()
  sample = Clues { size: 7, luggage: :castanets, trade: :vicar, remark: :pig }
  for luggage in Luggage.all {
    style = Clues { ..sample, luggage }.shoes().style
    expected.push(Meaning { clue: luggage.words, stands_for: style.words })
  }

  for trade in Trade.all {
    wear = Clues { ..sample, trade }.shoes().wear
    expected.push(Meaning { clue: trade.words, stands_for: wear.words })
  }

  for remark in Remark.all {
    mud = Clues { ..sample, remark }.shoes().mud
    expected.push(Meaning { clue: remark.words, stands_for: mud.words })
  }

  key = game.read_key()
  expect key.size == expected.size and Set.of(key) == Set.of(expected)
}

test "the key has 68 clues, and is the same on another morning" {
  var game = Game.new(7), other = Game.new(1)
  key = game.read_key()
  expect key.size == 68 and game.read_page("c") == other.read_page("c")
  expect key
      .filter(meaning => meaning.stands_for == "scuffed by kneeling")
      .map(meaning => meaning.clue)
    == ["vicar", "bishop", "floor tiler", "plumber"]
  expect key.filter(meaning => meaning.stands_for == "river slime").map(meaning => meaning.clue)
    == [
      "Fed the ducks. Fell in",
      "Punting is overrated",
      "No luck with the trout",
      "Missed a stepping stone",
    ]
  expect game.press("").starts_with("5:00:00") and game.press("").contains("On the stairs")
}

test "the key is the same on the rush shift as on the usual one" {
  var game = Game.new(2, :rush), usual = Game.new(2)
  expect game.read_page("c") == usual.read_page("c")
}

test "at any time of any morning, the key is the same, and reading it changes nothing" (
  seed: u32,
  shift: Shift,
  minutes: Minutes,
  inputs: Inputs,
) {
  set_time_limit(120s)
  var game = Game.at(seed, shift, minutes, false), other = Game.new()
  _ = game.press(keys_for(inputs))
  if game.state.today.is_over() { return }

  before = game.state
  expect game.read_page("c") == other.read_page("c")
  expect game.state == before
}

fn clues_on(line: Str, meanings: [Meaning]) -> Size {
  meanings.count(meaning => "{line} ".contains(" {meaning.clue} "))
}

test "a player who knows only what the screens say can name any pair's owner" (
  seed: u32,
  shift: Shift,
  room: Room,
) {
  set_time_limit(120s)
  var game = Game.new(seed, shift)
  screen = game.go(room)
  seen = screen.lines().first_where(line => line.starts_with("▶")) else panic("no pair is examined")
  telling = game.read_key().filter(meaning => seen.contains(meaning.stands_for))
  var fitting = screen.lines().filter(line => clues_on(line, telling) == 3)
  if fitting.is_empty() {
    fitting =
      screen.lines().filter(line => line.contains(no_remark) and clues_on(line, telling) == 2)
  }

  pair = game.state.today.pairs.pair_at(:mat(room)) else panic("a mat starts empty")
  expect fitting.map(line => line[3..6].to_int()) == [door_number(pair.owner)]
}

test "four keys close the key, and the same pair is still chosen" {
  var game = Game.new(7)
  screen = game.press("lzl\tc{each("c", "\r", "\x1b", " ")}4")
  expect screen.starts_with("5:00:45")
  expect shows_pair(screen, "▶ On the mat ▞▞ size 12 dancing shoes", chalk: "304")
}
