const boots = Shoes { size: 9, style: :hiking, mud: :peat, wear: :walking }

fn Shoes.description(self) -> Text { "{@at_a_glance()}, {@wear.words}, {@mud.words}" }

expect boots.description() == "size 9 hiking boots, soles walked thin, moorland peat"

test "a guest overlooks mud and wear, but not size or style" {
  expect Shoes { ..boots, mud: each(Mud.all), wear: each(Wear.all) }.passes_for(boots)
  expect not Shoes { ..boots, size: 10 }.passes_for(boots)
  expect not Shoes { ..boots, style: :slippers }.passes_for(boots)
}

test "pairs that differ are never described alike" {
  var seen = Set<Text>()
  for size in smallest_size..=largest_size {
    for style in Style.all {
      for mud in Mud.all {
        for wear in Wear.all { seen.add(Shoes { size, style, mud, wear }.description()) }
      }
    }
  }

  expect seen.size == 8 * Style.all.size * Mud.all.size * Wear.all.size
}
