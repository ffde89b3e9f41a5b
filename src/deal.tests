test "a table has the orders' own sounds, with every word wrong" (seed: Int) {
  duel = deal(seed)
  expect duel.menu.map(word => word.ending) == duel.orders.map(word => word.ending)
  expect duel.menu.map(word => word.opening).sorted()
    == duel.orders.map(word => word.opening).sorted()
  expect Set.of(duel.menu.map(word => word.ending)).size == 12
  for place, word in duel.menu { expect word != duel.orders[place] }
}

test "the player starts, with a dozen swaps to choose from and no capture" (seed: Int) {
  duel = deal(seed)
  expect duel.to_move() == :player and duel.legal_swaps().size >= 12
  for swap in duel.legal_swaps() {
    for plate in 0..6 { expect not duel.after(swap).is_served(plate) }
  }
}

test "a seed names a table" {
  expect deal(7) == deal(7)
  expect deal(7).orders != deal(8).orders
}

test "every ending in the vocabulary can come to the table" {
  endings = Set.of((styles + foods).map(word => word.ending))
  for listed in vocabulary.all_words() { expect endings.has(listed.ending) }
}
