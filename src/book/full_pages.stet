// The lemmas by which Book.new proves that every page is full.
part of book

// The shoe size of the guest who is this far down the order of sizes.
spec fn size_at(rank: Int) -> Int { smallest_size + rank / guests_per_page }

proof fn ranks_fill_page(ranks: [Int], size: ShoeSize) {
  require is_permutation(ranks, range_list(0, room_count))
  claim ranks.count(rank => size_at(rank) == size) == guests_per_page

  ranks_in_order(room_count, size)
}

proof fn ranks_in_order(end: Size, size: ShoeSize) {
  claim range_list(0, end).count(rank => size_at(rank) == size)
    == (end - (size - smallest_size) * guests_per_page).clamp(0, guests_per_page)

  if end > 0 { ranks_in_order(end - 1, size) }
}
