// The width, colors and symbols that the screens share.
import extra/tui { Color, Run, Style }
import ./shoes { Shoes }

pub const screen_columns = 80

pub const plain = Style {}
pub const strong = Style { bold: true }
pub const faint = Style { dim: true }
pub const brass = Style { color: :yellow, bold: true }
pub const good = Style { color: :green }
pub const bad = Style { color: :red, bold: true }
pub const chalk = Style { reverse: true, bold: true }

// A trait of the shoes has the same color as the clue that points to it.
pub const wear_color: Color = :cyan
pub const mud_color: Color = :magenta

// Each style has its own shape, for terminals without color.
pub table shape(style: shoes.Style) -> Str {
  :hiking   => "▙▙"
  :dancing  => "▞▞"
  :sports   => "»»"
  :office   => "▄▄"
  :slippers => "∩∩"
}

table leather(style: shoes.Style) -> Color {
  :hiking   => :numbered(214)
  :dancing  => :numbered(213)
  :sports   => :numbered(231)
  :office   => :numbered(117)
  :slippers => :numbered(156)
}

// This has its own background, so that it can be read on a light terminal too.
pub fn on_mat(style: shoes.Style) -> Style {
  Style { color: leather(style), background: :numbered(234) }
}

pub fn run(take text: Text, style: Style = plain) -> Run { Run { text, style } }

// All that can be seen of a pair that's within reach.
pub fn description(pair: Shoes) -> List<Run> {
  [
    run(shape(pair.style), on_mat(pair.style)),
    run(" {pair.at_a_glance()}, "),
    run("{pair.wear.words}, ", Style { color: wear_color }),
    run("{pair.mud.words} ", Style { color: mud_color }),
  ]
}
