test "luggage gives the style, a trade the wear, and a remark the mud" {
  clues = Clues { size: 7, luggage: :castanets, trade: :vicar, remark: :pig }
  expect clues.shoes() == Shoes { size: 7, style: :dancing, mud: :muck, wear: :kneeling }
}

test "no wording stands for two clues" {
  expect Set.of(Luggage.all.map(clue => "{clue.words}")).size == Luggage.all.size
  expect Set.of(Trade.all.map(clue => "{clue.words}")).size == Trade.all.size
  expect Set.of(Remark.all.map(clue => "{clue.words}")).size == Remark.all.size
}
