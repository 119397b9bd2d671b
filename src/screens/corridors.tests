// The corridors, apart from the picture of the hotel, which cutaway.tests has.
import extra/term_ui as ui
import ../app { App }
import ../book { Guest, Pair }
import ../clues { Luggage, Remark, Trade }
import ../hotel { Room, door_number, room_count }
import ../look
import ../overheard
import ../samples { Minutes, room_at }
import ../shifts { Shift }
import ../shoes { Mud, Shoes, Wear }
import ../whereabouts { Place }
import ./guest_model { expected_remark, has_left, next_early_peek }
import ./harness { Game, Inputs, screen_after }
import ./reading { has_roof, lines_under, no_remark, shows_pair }

fn expected_place_line(state: App, title: Str, place: Place) -> Text {
  pair = state.today.pairs.pair_at(place) else return "{title} nothing"
  Shoes { size, style, mud, wear } = state.today.book.shoes(pair)
  pointer = if state.examined == pair { "▶ " } else { "" }
  chalk = state.chalk_marks.get(pair).map(room => " →{door_number(room)}") else ""
  "{pointer}{title} {look.shape(style)} size {size} {style.words}, {wear.words}, {mud.words}{chalk}"
}

fn check_reach(state: App, screen: Str) {
  hands = [
    expected_place_line(state, "Left hand", :hand(:left)),
    expected_place_line(state, "Right hand", :hand(:right)),
  ]
  (heading, mat): (Text, Text) = if state.today.porter.room() is some(room) {
    (
      "At the door of {state.today.book.guests[room].name} ({door_number(room)})",
      expected_place_line(state, "On the mat", :mat(room)),
    )
  } else {
    ("On the stairs", "")
  }

  expect lines_under(screen, heading, 3) == [mat, hands[0], hands[1]]
}

fn expected_entry(state: App, room: Room) -> Text {
  today = state.today
  Guest { name, clues, call, .. } = today.book.guests[room]
  up: Text = if has_left(today, room) {
    " gone"
  } else if call is some(first) and next_early_peek(today, room) is some(next) {
    " {hotel.clock_face(next)}{if first.has_train or next > first.time { "*" } else { "" }}"
  } else {
    ""
  }

  tick = if state.is_ticked(room) { "✓" } else { "" }
  remark = expected_remark(state, room)
  "{door_number(room)}{tick} {name}{up} {clues.luggage.words} {clues.trade.words} {remark}"
}

fn check_open_page(state: App, screen: Str) {
  pair = state.examined else return
  size = state.today.book.guests[pair.owner].clues.size
  rooms = state.today.book.rooms_where(guest => guest.clues.size == size)
  expect lines_under(screen, "Guest book: everyone with size {size} shoe trees", 5)
    == List.filled_by(5, line => "{line + 1} {expected_entry(state, rooms[line])}")
}

// Only on the rush shift can more be said at once than there are rows. The last row then has the
// rest in brief.
fn check_overheard(state: App, screen: Str, heard_before: Size) {
  said = state.today.peeks[heard_before..]
  rows = if has_roof(screen) { 3 } else { 2 }
  in_full = if state.deal.shift is :rush and said.size > rows { rows - 1 } else { said.size }
  for seen in said[..in_full] {
    expect screen.contains(overheard.peek_line(state.today.book, seen))
  }

  if in_full < said.size {
    expect screen.contains(overheard.brief_line(said[in_full..]))
  }
}

test "the panels show what's within reach, its page of the book, and all that was just said" (
  seed: u32,
  shift: Shift,
  minutes: Minutes,
  is_tall: Bool,
  inputs: Inputs,
) {
  set_time_limit(120s)
  var game = Game.at(seed, shift, minutes, is_tall)
  for input in inputs {
    heard_before = game.state.today.peeks.size
    screen = game.press(input.keys)
    today = game.state.today
    if today.is_over() { return }

    check_reach(game.state, screen)
    check_open_page(game.state, screen)
    check_overheard(game.state, screen, heard_before)
  }
}

test "a step into usual morning 7 shows its name, the first pair and who is up next" {
  var game = Game.new(7)
  screen = game.press("l")
  expect screen.contains("usual morning 7 ")
    and shows_pair(screen, "▶ On the mat ∩∩ size 7 bed slippers")
  expect screen.contains("(106)")
    and screen.contains("Up next: 5:15 407, size 10, map, compass  5:25* 404")
}

test "a step into rush morning 7, which is dealt differently, shows its pair and who is up next" {
  screen = screen_after("l", 7, :rush)
  expect screen.contains("At the door of Mrs Bramble (106)")
  expect shows_pair(screen, "▶ On the mat ▙▙ size 9 hiking boots, scorched by sparks, coal dust")
  expect screen.contains("Up next: 5:10 305, size 5, map, compass  5:14* 209, size 6, dumbbells")
  expect screen_after("lgy", 7, :rush).contains(" 10 swaps, 122 complaints.")
}

test "a ring at the desk is counted at the top, and a grumble isn't" {
  var game = Game.new()
  _ = game.go(room_at(305))
  (keys, count, heard) =
    each(("z", "1 complaint", "rings the desk"), ("", "0 complaints", "grumbles"))
  screen = game.press(keys + ".".repeat(15))
  expect screen.lines()[0].contains(" {count}") and screen.count(heard) == 1
}

test "the next two early risers are named, with a star for a train" {
  expect screen_after("").contains("Up next: 5:15 ") and screen_after("").contains("5:25*")
}

test "a guest who has looked out gets a star, and a new place among those up next" {
  // Room 305 first peeks at 5:15, 110 at 5:25 and 409 at 5:34.
  (minutes, first, second) = each(
    (14, "5:15 305", "5:25* 110"),
    (15, "5:25* 110", "5:25* 305"),
    (25, "5:34 409", "5:35* 110"),
  )
  screen = screen_after(".".repeat(minutes))
  (_, some(rest)) =
    screen.cut_text("Up next: {first}") else panic("{first} isn't first in {screen}")
  expect rest.lines()[0].contains(second)
}

test "z and x each pick a pair up, and leave an empty mat" {
  expect screen_after("l").count("nothing") == 2
  screen = screen_after("lzlx")
  expect screen.count("░░░░░") == 2 and screen.contains("On the mat nothing")
  expect screen.count("nothing") == 1
}

test "mud and wear are shown for the pairs within reach, and no others" (
  seed: u32,
  shift: Shift,
  inputs: Inputs,
) {
  set_time_limit(120s)
  var game = Game.new(seed, shift)
  for input in inputs {
    screen = game.press(input.keys)
    today = game.state.today
    var near = List<shoes.Shoes>()
    for owner, place in today.pairs.places {
      if place is :hand(_) or (place is :mat(room) and today.porter.room() == room) {
        near.push(today.book.shoes(Pair { owner }))
      }
    }

    expect Mud.all.all(mud => screen.count(mud.words) == near.count(pair => pair.mud == mud))
    expect Wear.all.all(wear => screen.count(wear.words) == near.count(pair => pair.wear == wear))
  }
}

test "the book stays with a carried pair until it's chalked, and Tab goes round" {
  expect screen_after("l").contains("▶ On the mat")
  expect screen_after("lzl").contains("▶ Left hand")
  expect screen_after("lz1l").contains("▶ On the mat")
  expect screen_after("lzlxl").contains("▶ Right hand")
  expect screen_after("lzlxl\t").contains("▶ On the mat")
  expect screen_after("lzlxl\t\t").contains("▶ Left hand")
  expect screen_after("\t1") == screen_after("")
}

test "chalk goes on the pair that was chosen, after a wait or a walk into the ceiling" {
  var game = Game.new(7)
  (keys, clock) = each((".k", "5:01:45"), (".", "5:01:45"), ("k", "5:00:45"))
  screen = game.press("lzl\t{keys}4")
  expect screen.starts_with(clock)
  expect shows_pair(screen, "▶ On the mat ▞▞ size 12 dancing shoes", chalk: "304")
  expect shows_pair(screen, "  Left hand  ∩∩ size 7 bed slippers")
}

test "using a hand on the stairs doesn't choose its pair" {
  var game = Game.new(7)
  screen = game.press("lzlxhhz")
  expect screen.starts_with("5:01:30") and screen.contains("On the stairs")
  expect shows_pair(screen, "▶ Right hand ▞▞ size 12 dancing shoes")
}

test "a pair stays chosen until a guest walks off in it" {
  var game = Game.new(7)
  waiting = game.press("lzhhhhhh\t" + ".".repeat(41))
  expect waiting.starts_with("5:43:00") and waiting.contains("At the door of Miss Eccles (101)")
  expect shows_pair(waiting, "▶ On the mat ▞▞ size 11 dancing shoes")

  gone = game.press(".")
  expect has_left(game.state.today, room_at(101)) and gone.contains("On the mat nothing")
  expect shows_pair(gone, "▶ Left hand  ∩∩ size 7 bed slippers")
  expect gone.contains("everyone with size 7 shoe trees")
}

// Reads the screen as a player would. Returns the book's lines that fit the pair being looked at.
// One with no remark counts only if all those with a remark are ruled out.
fn matching_entries(screen: Str) -> List<Str> {
  pair = screen.lines().first_where(line => line.starts_with("▶")) else panic("no pair is examined")
  candidates = screen.lines().filter(line => {
    Luggage.all.any(
      luggage => line.contains(" {luggage.words} ") and pair.contains(luggage.style.words)
    )
      and Trade.all.any(
        trade => line.contains(" {trade.words} ") and pair.contains(trade.wear.words)
      )
  })

  by_remark = candidates.filter(line => {
    Remark.all.any(remark => line.contains(remark.words) and pair.contains(remark.mud.words))
  })

  if by_remark.is_empty() { candidates.filter(line => line.contains(no_remark)) } else { by_remark }
}

test "on the smallest screen, each pair fits the entry of its owner and no other" (
  seed: u32,
  shift: Shift,
) {
  set_time_limit(120s)
  start = App.new(seed, shift)
  for room in 0..room_count {
    var game = Game { state: start, session: ui.Session.new((80, 24)) }
    screen = game.go(room)
    pair = game.state.today.pairs.pair_at(:mat(room)) else panic("a mat starts empty")
    expect matching_entries(screen).map(line => line[3..6].to_int()) == [door_number(pair.owner)]
  }
}

test "the open page says who had no time to write, and such a guest can be chalked" {
  var game = Game.new(1, :rush)
  screen = game.press("l")
  pair = "▶ On the mat ▞▞ size 11 dancing shoes, scorched by sparks, river slime"
  expect screen.contains("(106)") and shows_pair(screen, pair)

  page = lines_under(screen, "Guest book: everyone with size 11 shoe trees", 5)
  expected: List<(Str, Str)> = [
    ("1 110", no_remark),
    ("2 203", "Missed a stepping stone"),
    ("3 208", "Fed the ducks. Fell in"),
    ("4 209", "The tide took my castle"),
    ("5 310", no_remark),
  ]
  for line, (start, remark) in expected {
    expect page[line].starts_with(start) and page[line].ends_with(remark)
  }

  expect shows_pair(game.press("1"), pair, chalk: "110")
}

test "on rush morning 2, one guest on the page for size 7 has no remark" {
  page = lines_under(screen_after("l", 2, :rush), "Guest book: everyone with size 7 shoe trees", 5)
  gaps = page.filter(line => line.ends_with(no_remark))
  expect gaps.size == 1 and gaps[0].starts_with("1 104 Mr Snodgrass ")
}

test "chalk points to a door, and the same key rubs it out" {
  var game = Game.new()
  screen = game.press("lz")
  entry = matching_entries(screen)[0]
  expect game.press(entry[..1]).count("→{entry[3..6]}") == 2
  expect game.press(entry[..1]) == screen
}

test "a tick follows the player's guess, whether it's right or wrong" {
  var game = Game.new()
  _ = game.press("lz")
  line = each(0..5)
  room = game.state.today.book.page(game.state.open_page() else panic("the book is shut"))[line]
  _ = game.press(each("", "{line + 1}"))
  expect not game.go(room).contains("✓")
  expect game.press("z").contains("✓") and game.state.is_ticked(room)
}

test "a guest who rejects a ticked pair is up next again" {
  // Room 305 peeks at 5:15, and wants size 6 boots. These are size 6 sports shoes.
  var game = Game.new()
  _ = game.press("llllz")
  _ = game.go(room_at(305))
  ticked = game.press("z")
  expect ticked.contains("39 mats to do") and not ticked.contains("305, size 6")

  rejected = game.press(".".repeat(15))
  expect rejected.contains("40 mats to do") and rejected.contains("5:25* 305, size 6")
}

test "waiting passes a minute, and what guests say is overheard" {
  screen = screen_after(".".repeat(25))
  expect screen.starts_with("5:25:00") and screen.contains("2 complaints")
  expect screen.contains("5:25 Mr Okafor (110) complains of a stranger's size 9 dancing shoes.")
}

test "when many guests look out at once on the rush shift, each of them is overheard" {
  var game = Game.at(7, :rush, 0, is_tall: each(false, true))

  // Guests who keep finding the wrong pair keep looking out.
  for _ in 0..119 {
    heard_before = game.state.today.peeks.size
    screen = game.press(".")
    check_overheard(game.state, screen, heard_before)
  }
}

test "the Meanwhile line gives no swap away" {
  var swapped = Game.new(1, :rush), righted = Game.new(1, :rush)
  screens = [swapped.press(".".repeat(54)), righted.press("lllzhhhkklllzh" + ".".repeat(50))]
  expect screens.all(screen => screen.starts_with("5:54:00"))
  expect screens[0].lines()[22].trim_end() == "     Meanwhile, 308 walks off, 405 complains."
  expect lines_under(screens[0], "Overheard", 2) == lines_under(screens[1], "Overheard", 2)

  _ = swapped.press("gy")
  _ = righted.press("gy")
  expect swapped.resize((80, 220))
    .lines()
    .any(line => line.contains("(308) left in the") and line.contains("(108)."))
  expect not righted.resize((80, 220)).contains("(308) left in the")
}

test "the line of keys is whole at 80 columns" {
  expect screen_after("").lines()[23].trim_end()
    == "←→↑↓ go z x hands tab look 1-5 chalk b book c clues . wait g gong ? help q quit"
}
