test "each style has a shape of its own" {
  expect Set.of(shoes.Style.all.map(style => "{shape(style)}")).size == shoes.Style.all.size
}
