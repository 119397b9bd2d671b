// The instructions, which ? opens.
import ../shifts { Shift }
import ./harness { screen_after }

test "the instructions fit on the smallest screen, and four keys close them" {
  expect screen_after("?").contains("your guess") and not screen_after("?").contains("…")
  expect screen_after("?{each("?", "\r", " ", "\x1b")}") == screen_after("")
}

test "the instructions say that c opens the key" {
  expect screen_after("?").contains("c     read the key to the clues")
}

// The lines inside the instructions' frame that aren't blank.
fn instructions_for(seed: u32, shift: Shift) -> List<Text> {
  screen = screen_after("?", seed, shift)
  expect not screen.contains("…") and screen.lines()[22].starts_with("╰")
  expect screen.lines()[23].trim_end() == "enter to the corridors  s next shift  q quit"
  screen.lines()[1..22].map(line => "{line.replace("│", "").trim()}").filter(line => line != "")
}

test "the instructions are the same on every shift, but for the rush shift's line about remarks" {
  seed: u32 = each(1, 2)
  (usual, rush) = (instructions_for(seed, :usual), instructions_for(seed, :rush))
  expect instructions_for(seed, :quiet) == usual and not usual.join(" ").contains("no remark")

  added = "Guests with a train leave no remark, so rule out the other guests first."
  expect rush.has(added) and rush.filter(line => line != added) == usual
}
