// The head porter's round, which p opens from the manager's list.
import ../book { Pair }
import ../deal { Deal }
import ../hotel { door_number }
import ../morning { Morning }
import ../shifts { Shift }
import ../whereabouts { Place }
import ./harness { Game }

test "p does nothing before the gong" {
  var game = Game.new(7)
  screen = game.press(each("", "l", "?", "b", "c", "g", "lq"))
  before = game.state
  expect game.press("p") == screen and game.state == before
}

test "p opens the round after the gong, four keys go back to the same list, and q quits" {
  var game = Game.new(7)
  list = game.press(each("gy", ".".repeat(120)))
  expect list.contains("p head porter's round") and list.lines()[23].contains("q quit")

  round = game.press("p")
  expect round.starts_with("The head porter's round for usual morning 7")
  expect round.lines()[23].trim_end() == "↑↓ scroll  p back to the list  q quit"
  expect game.press("rnslz.") == round
  expect game.press(each("p", "\r", "\x1b", " ")) == list and not game.session.has_quit()
  _ = game.press("pq")
  expect game.session.has_quit()
}

// The words of each line of the round, as read from the list.
fn Game.read_round(edit self) -> List<List<Text>> {
  @read_page("p", heading_rows: 2).map(row => row.words().map(word => "{word}"))
}

fn owner_words(pair: Pair?) -> Text {
  if pair is some(found) { "{door_number(found.owner)}'s" } else { "nothing" }
}

// Presses each line's keys, and checks all that the line says against what happens.
fn Game.follow(edit self, round: [List<Text>]) {
  for line in round {
    [clock, door, keys, "leaves", left, "takes", taken] = line else panic("can't read {line}")
    (steps, hand) = (keys[..keys.size - 1], keys[keys.size - 1..])
    expect steps.trim_chars(ascii_set("hjkl")).is_empty() and hand is "z" | "x"

    _ = @press(steps)
    mat = Place.mat(@state.today.porter.room() else panic("he's on the stairs"))
    expect owner_words(@state.today.pairs.pair_at(mat)) == taken
    held = @state.today.pairs.pair_at(:hand(if hand == "z" { :left } else { :right }))
    expect "{owner_words(held)}," == left

    screen = @press(hand)
    expect screen.starts_with("{clock} ") and screen.contains("({door}) ─")
  }
}

fn check_round(seed: u32, shift: Shift) {
  var game = Game.new(seed, shift)
  _ = game.press("gy")
  round = game.read_round()
  _ = game.press("r")
  game.follow(round)
  screen = game.press("gy")
  expect screen.contains("40 of 40 guests left in their own shoes. 0 swaps, 0 complaints.")
  done = round[round.size - 1][0]
  expect screen.contains("You were done at {done}, and the head porter at {done}. You were level.")
  expect game.read_round() == round
}

test "the round for morning 7 has a known length, start and end on each shift" {
  (shift, lines, first_keys, done) = each(
    (Shift.quiet, 49, "klz", "6:17:45"),
    (:usual, 58, "khz", "6:27:45"),
    (:rush, 58, "lx", "6:36:00"),
  )
  var game = Game.new(7, shift)
  _ = game.press("gy")
  round = game.read_round()
  expect round.size == lines and round[0][2] == first_keys and round[lines - 1][0] == done
}

test "on each shift, the keys of the round for morning 7 are spotless" {
  check_round(7, each(Shift.all))
}

test "the keys of the round are spotless on a morning that had to be dealt differently" {
  needs_a_guess = each(false, true)
  seed = List.filled_by(200, number => u32(number)).first_where(number => {
    first = Morning.new(number, :rush)
    first.book.needs_a_guess() == needs_a_guess and Deal.new(number, :rush).start != first
  })

  check_round(seed else panic("none was dealt differently"), :rush)
}

test "the keys of the round are spotless on any morning" (seed: u32, shift: Shift) {
  set_time_limit(120s)
  check_round(seed, shift)
}

test "a porter who makes one more trade after the head porter's last is slower" {
  var game = Game.new(7, :quiet)
  _ = game.press("gy")
  round = game.read_round()
  _ = game.press("r")
  game.follow(round)

  his = game.state.today.now
  expect game.press("zz..hlgy").contains(
    "done at {hotel.clock_with_seconds(his + 2)}, and the head porter at {hotel.clock_with_seconds(his)}. You were slower."
  )
}
