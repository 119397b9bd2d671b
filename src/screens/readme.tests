// The examples in README.md. If one changes here, change it there too.
import ../samples { pair_of, room_at }
import ./harness { Game, screen_after }

fn has_lines(screen: Str, starts: [Str]) -> Bool {
  starts.all(start => screen.lines().any(line => line.starts_with(start)))
}

test "README.md's first pair gets home" {
  var game = Game.new(7, :quiet)
  expect has_lines(game.press("l"), [
    "▶ On the mat ∩∩ size 7 bed slippers, scuffed by kneeling, forest loam",
    "  Left hand  nothing",
    "  Right hand nothing",
    "── Guest book: everyone with size 7 shoe trees ─────────────────────────────────",
    "1  109  Mr Jellicoe         dressing gown  blacksmith  Fed the ducks. Fell in",
    "2  202  Mr Valdez           rucksack       vicar       No luck with the trout",
    "3  301  Mrs Bramble         own pillow     floor tiler Heard a woodpecker",
    "4  403  Mr Pettifer         map, compass   fire-eater  What splendid old oaks",
    "5  409  Miss Pargeter       tin of cocoa   bishop      Punting is overrated",
  ])
  expect game.press("z3").contains("╞═╡ →301")

  screen = game.press("hkkhhhhhz")
  expect screen.starts_with("5:03:15")
    and screen.contains("39 mats to do")
    and screen.contains("∩∩✓7")
  expect has_lines(screen, [
    "── At the door of Mrs Bramble (301) ────────────────────────────────────────────",
    "  On the mat ∩∩ size 7 bed slippers, scuffed by kneeling, forest loam →301",
    "▶ Left hand  ▙▙ size 10 hiking boots, rubbed by stirrups, forest loam",
  ])

  expect game.press("gy").contains("1 of 40 guests left in their own shoes.")
  expect game.state.today.pairs.pair_at(:feet(room_at(301))) == pair_of(301)
}

test "README.md's pair on the rush shift belongs to the guest with no remark" {
  var game = Game.new(1, :rush)
  expect has_lines(game.press("khhhhh"), [
    "▶ On the mat ∩∩ size 11 bed slippers, scuffed by kneeling, beach sand",
    "3  208  Miss Banerjee 5:26  dressing gown  floor tiler Fed the ducks. Fell in",
    "5  310  Mr Hobday     5:22* tin of cocoa   plumber     (no time to write)",
  ])
  expect game.state.today.porter.room() == room_at(201) and game.state.examined == pair_of(310)
}

test "README.md's round begins as shown" {
  expect has_lines(screen_after("gyp", 7, :quiet), [
    "Clock    Door Keys            Whose pair",
    "5:01:00  206  klz             leaves nothing, takes 402's",
    "5:02:45  201  hhhhhhx         leaves nothing, takes 407's",
  ])
}
