// The manager's list, which takes the place of the corridors at the gong.
import ../balance
import ../errands
import ../overheard
import ../report { Report }
import ../shifts { Shift }
import ./harness { Game, Inputs, end_key, keys_for, screen_after }

test "the morning ends with a list that scrolls to the last complaint" {
  var game = Game.new()
  screen = game.press(each("gy", ".".repeat(120)))
  expect screen.contains("0 of 40 guests left in their own shoes. 6 swaps, 84 complaints.")
  expect screen.count(" left in the ") == 6 and not screen.contains("7:00")
  expect game.press(end_key).contains("(410) complains")
}

test "the screen has each line of the list once, in order" (
  seed: u32,
  shift: Shift,
  inputs: Inputs,
) {
  set_time_limit(120s)
  var game = Game.new(seed, shift)
  _ = game.press(keys_for(inputs) + "gy")
  screen = game.resize((80, 220))

  guest_book = game.state.today.book
  outcome = Report.new(game.state.today)
  expect screen.contains(
    "{outcome.in_own_shoes} of 40 guests left in their own shoes. {outcome.tally()}."
  )
  expect screen.contains(outcome.verdict())

  // Only the lines of the list have a door number in parentheses.
  listed = screen.lines().filter(line => line.contains("("))
  expect listed.map(line => "{line.replace("│", "").trim()}")
    == outcome.swaps.map(swapped => swapped.line(guest_book))
      + outcome.complaints.map(seen => overheard.peek_line(guest_book, seen))
}

test "a pair that's put down on the gong counts" {
  var game = Game.new(7)
  screen = game.press("khzlllll" + ".".repeat(117) + "hl")
  expect screen.starts_with("6:59:45") and screen.contains("(209) ─")

  (key, summary) = each(
    ("z", "1 of 40 guests left in their own shoes. 4 swaps, 85 complaints."),
    (".", "0 of 40 guests left in their own shoes. 4 swaps, 86 complaints."),
  )
  expect game.press(key).contains(summary)
}

test "the gong cuts a flight of stairs short" {
  var game = Game.new(7)
  expect game.press(".".repeat(119)).contains("Up next: everyone else, at the gong.")
  expect game.press("kj").starts_with("6:59:45")
  expect game.press("k") == screen_after("gy", 7)
}

test "a whole morning can be won from the keyboard" {
  var game = Game.new()
  for (room, hand) in balance.winning_round(1) {
    _ = game.go(room)
    if hand is some(used) {
      _ = game.press(if used is :left { "z" } else { "x" })
    }
  }

  expect game.press("").contains("Every mat is ticked")
  screen = game.press("gy")
  expect screen.contains("40 of 40 guests left in their own shoes. 0 swaps, 0 complaints.")
  expect screen.contains("Splendid") and screen.count("None.") == 2
}

test "a morning that wasn't spotless gives no times, and points to p" {
  var game = Game.new(7)
  screen = game.press(each("gy", "lzgy"))
  expect screen.contains("Press p to see how it could have been done.")
  expect screen.words().all(word => word.count(":") < 2) and not screen.contains("You were")
}

test "the head porter can be beaten" {
  is_beaten = List.filled_by(20, number => u32(number)).any(seed => {
    var game = Game.new(seed)
    for (room, hand) in balance.winning_round(seed) {
      errands.go_as_player(edit game.state, room)
      if hand is some(used) { game.state.use_hand(used) }
    }

    game.press("gy").contains("You were quicker.")
  })

  expect is_beaten
}

test "r plays the same morning again, and n the next" {
  expect screen_after("lz1gyr") == screen_after("")
  expect screen_after("gyn") == screen_after("", 2)
}

test "r and n keep the shift, and the last number is followed by 0" {
  shift = each(Shift.all)
  (key, number): (Str, u32) = each(("r", 4294967295), ("n", 0))
  var game = Game.new(4294967295, shift), fresh = Game.new(number, shift)
  expect game.press("lzgy{key}") == fresh.press("") and game.state == fresh.state
}

test "the next morning's list opens at the top" {
  var game = Game.new(7)
  top = game.press("gy")
  expect game.press(end_key) != top
  _ = game.press("n")
  expect game.press("gy") == screen_after("gy", 8)
}
