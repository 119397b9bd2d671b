const boots = Shoes { size: 9, style: :hiking, mud: :peat, wear: :walking }

test "a guest overlooks mud and wear, but not size or style" {
  expect Shoes { ..boots, mud: each(Mud.all), wear: each(Wear.all) }.passes_for(boots)
  expect not Shoes { ..boots, size: 10 }.passes_for(boots)
  expect not Shoes { ..boots, style: :slippers }.passes_for(boots)
}
