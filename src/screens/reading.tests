// Finds things in the text of a screen.
import ../clues { Remark }

pub const no_remark = "(no time to write)"

pub fn has_a_remark(line: Str) -> Bool { Remark.all.any(remark => line.contains(remark.words)) }

pub fn has_roof(screen: Str) -> Bool { screen.contains("H O T E L") }

// The lines below a heading, with their spacing evened out.
pub fn lines_under(screen: Str, heading: Str, count: Size) -> List<Text> {
  lines = screen.lines()
  at = lines.find_where(line => line.starts_with("── {heading} ─"))
    else panic("{heading} isn't in {screen}")
  lines[at + 1..at + 1 + count].map(line => evenly_spaced(line))
}

// Whether the panel has a line for a pair that starts like this, and has this chalk or none.
pub fn shows_pair(screen: Str, start: Str, chalk: Str = "") -> Bool {
  screen.lines()
    .any(line => line.starts_with(start) and (line.cut_text("→").1 else "").trim() == chalk)
}

pub fn evenly_spaced(line: Str) -> Text { line.words().list().join(" ") }
