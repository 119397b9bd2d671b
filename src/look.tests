import ./shoes { Mud, Wear, largest_size, smallest_size }

test "each style has a shape of its own" {
  expect Set.of(shoes.Style.all.map(style => "{shape(style)}")).size == shoes.Style.all.size
}

// The description without the shape that it starts with.
fn words_for(pair: Shoes) -> Text {
  "{description(pair)[1..].map(piece => piece.text).join("").trim()}"
}

expect words_for(Shoes { size: 9, style: :hiking, mud: :peat, wear: :walking })
  == "size 9 hiking boots, soles walked thin, moorland peat"

test "pairs that differ are never described alike" {
  var seen = Set<Text>()
  for size in smallest_size..=largest_size {
    for style in shoes.Style.all {
      for mud in Mud.all {
        for wear in Wear.all { seen.add(words_for(Shoes { size, style, mud, wear })) }
      }
    }
  }

  expect seen.size == 8 * shoes.Style.all.size * Mud.all.size * Wear.all.size
}
