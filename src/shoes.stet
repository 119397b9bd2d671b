// What can be seen of a pair of shoes, and what a guest notices about it.

pub const smallest_size = 5
pub const largest_size = 12

pub type ShoeSize = Int where smallest_size <= it <= largest_size

pub table Style | words: Str {
  hiking        | "hiking boots"
  dancing       | "dancing shoes"
  sports        | "sports shoes"
  office        | "office brogues"
  slippers      | "bed slippers"
}

pub table Mud | words: Str {
  sand        | "beach sand"
  slime       | "river slime"
  muck        | "farm muck"
  leaves      | "forest loam"
  peat        | "moorland peat"
  coal        | "coal dust"
}

pub table Wear | words: Str {
  walking      | "soles walked thin"
  pedals       | "grooved by pedals"
  kneeling     | "scuffed by kneeling"
  sparks       | "scorched by sparks"
  stirrups     | "rubbed by stirrups"
  teeth        | "chewed by animals"
}

pub data Shoes { size: ShoeSize, style: Style, mud: Mud, wear: Wear }

// Whether a guest who owns `own` would take this pair for theirs.
pub fn Shoes.passes_for(self, own: Shoes) -> Bool {
  claim result == (@size == own.size and @style == own.style)

  @size == own.size and @style == own.style
}

pub fn Shoes.at_a_glance(self) -> Text { "size {@size} {@style.words}" }
