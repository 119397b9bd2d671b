// The whole guest book, which b opens.
import ../book { Guest }
import ../hotel { door_number, room_count }
import ../shifts { Shift }
import ./guest_model { expected_remark }
import ./harness { Game, end_key, screen_after }
import ./reading { evenly_spaced, has_a_remark, no_remark }

fn Game.read_book(edit self) -> List<Text> { @read_page("b").map(row => evenly_spaced(row)) }

test "the whole book has every guest, and reading takes no time" {
  var game = Game.new()
  both_halves = game.press("b") + game.press(end_key)
  expect game.state.today.book.guests.all(guest => both_halves.contains(guest.name))
  expect not both_halves.contains("…") and game.press("b") == screen_after("")
}

test "the book opens at the top, under a heading that lines up with its columns" {
  var game = Game.new(7)
  top = game.press("b")
  expect top.lines()[0].trim_end()
    == "Sz Room Guest         Up    Luggage        Trade       Remarks"
  expect top.lines()[1].starts_with("10 407  Mr Snodgrass  5:15  map, compass   ")
  expect game.press(end_key) != top
  _ = game.press("b")
  expect game.press("b") == top
}

test "the whole book gives each guest their own size and clues" (seed: u32, shift: Shift) {
  set_time_limit(120s)
  var game = Game.new(seed, shift, size: (80, 50))
  lines = game.press("b").lines().map(line => evenly_spaced(line))
  for room in 0..room_count {
    Guest { name, clues, .. } = game.state.today.book.guests[room]
    remark = expected_remark(game.state, room)
    expect lines.any(line => {
      line.starts_with("{clues.size} {door_number(room)} {name} ")
        and line.ends_with("{clues.luggage.words} {clues.trade.words} {remark}")
    })
  }
}

test "on the rush shift, the book begins with 24 early risers, and gives the others no time" {
  var game = Game.new(7, :rush)
  rows = game.read_book()
  times = rows.map(row => row.words().first_where(word => word.contains(":")).map(word => "{word}"))
  expect times.size == 40 and times[24..].all(time => time is none)
  for rank in 0..24 {
    expect times[rank] == hotel.clock_face(40 + 16 * rank) + if rank % 2 == 1 { "*" } else { "" }
  }
}

test "in the book for rush morning 1, the twelve with a star had no time to write" {
  var game = Game.new(1, :rush)
  _ = game.press("?\r")
  lines = game.read_book()
  expect lines.size == 40 and lines[1] == "11 110 Mr Okafor 5:14* waltz trophy vicar {no_remark}"
  expect lines[0].starts_with("6 305 Mrs Nettle 5:10 ")
    and lines[0].ends_with("Fought with a deckchair")
  expect lines[2].starts_with("10 409 Mrs Ibsen 5:18 ")
    and lines[2].ends_with("Admired a prize pig")
  expect lines.count(line => line.ends_with(no_remark)) == 12
  expect lines.all(line => line.ends_with(no_remark) == line.contains("*"))
}

test "an early riser with no train keeps their remark once they have a star" {
  var game = Game.new(1, :rush)
  _ = game.press(".".repeat(15))
  lines = game.read_book()
  expect lines[0].contains("305 Mrs Nettle 5:20* ")
    and lines[0].ends_with("Fought with a deckchair")
  expect lines[1].contains("110 Mr Okafor 5:24* ") and lines[1].ends_with(no_remark)
}

test "a guest with no remark wears a plausible pair away, and still has none" {
  var game = Game.new(1, :rush)
  _ = game.press("lzllllz" + ".".repeat(13))
  line = game.read_book()[1]
  expect line.contains("110 Mr Okafor gone ") and line.ends_with(no_remark)
  expect game.press("gy")
    .contains("Mr Okafor (110) left in the dancing shoes of Mr Zielinski (203).")
}

test "remarks go missing when s deals the rush shift, and come back when it deals the quiet one" {
  var game = Game.new(1), rush = Game.new(1, :rush)
  usual = game.read_book()
  expect usual[1].contains("110 Mr Okafor 5:25* ") and usual[1].ends_with("Fought with a deckchair")
  expect usual.count(line => has_a_remark(line)) == 40 and not usual.join("").contains(no_remark)

  _ = game.press("s")
  expect game.read_book() == rush.read_book()

  expect game.press("s").contains("quiet morning 1 ")
  expect game.read_book().count(line => has_a_remark(line)) == 40
}
