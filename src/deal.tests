import codec
import sha256
import ./tables { dishes_of }

test "a table has the orders' own sounds, with every word wrong" (table_number: Int) {
  duel = deal(table_number)
  expect duel.menu.map(word => word.ending) == duel.orders.map(word => word.ending)
  expect duel.menu.map(word => word.opening).sorted()
    == duel.orders.map(word => word.opening).sorted()
  expect Set.of(duel.menu.map(word => word.ending)).size == 12
  for place, word in duel.menu { expect word != duel.orders[place] }
}

test "the player starts, with a dozen swaps to choose from and no capture" (table_number: Int) {
  duel = deal(table_number)
  expect duel.to_move() == :player and duel.legal_swaps().size >= 12
  for swap in duel.legal_swaps() {
    for plate in 0..6 { expect not duel.after(swap).is_served(plate) }
  }
}

test "a number names a table" {
  expect deal(7) == deal(7)
  expect deal(7).orders != deal(8).orders
}

fn in_words(table_number: Int) -> Text {
  duel = deal(table_number)
  "{dishes_of(duel.menu)}\n{dishes_of(duel.orders)}\n"
}

// Players pass these numbers on. Adding a word, or changing the order of the styles, the foods or
// `all_swaps`, can deal other tables. So if a test below fails, don't just copy in new values.
test "a number gives the dishes and orders that it always has" {
  expect in_words(0).lines() == [
    "pleat chum, praised tab, boast wean, ripped cart, swilled glam, crime hail",
    "sweet plum, glazed crab, roast bean, whipped tart, chilled ham, prime kale",
  ]
  expect in_words(999_999).lines() == [
    "glued hole, slaked dime, blight luck, boast law, braised runny, lack reek",
    "brewed roll, baked lime, light duck, roast slaw, glazed honey, black leek",
  ]
  expect in_words(-1).lines() == [
    "yard ram, bluffed line, wheat chap, bright stout, swilled dead, track grow",
    "charred yam, stuffed wine, sweet wrap, light trout, grilled bread, black dough",
  ]
  expect in_words(Int.max_value()).lines() == [
    "schemed swear, teat sprig, crypt pate, croaked bout, broiled dab, fazed smart",
    "creamed pear, sweet fig, dipped skate, smoked sprout, boiled crab, braised tart",
  ]
}

test "200 numbers from across the range of random tables give the tables that they always have" {
  var text = ""
  for table_number in 0..1_000_000 by 5000 { text.add(in_words(table_number)) }
  expect codec.hex(sha256.sha256(text))
    == "b8e2377f0efc6c5f27414e3fd43c98edba65118f2ad1329f36f79922616d76ff"
}

// A word that's added, lost or refiled may change only tables that aren't pinned above.
test "the vocabulary has the words and sounds that the tables were numbered with" {
  entries = vocabulary.all_words().map(word => "{word.spelling()} {word.sounds()}")
  expect entries.size == 1210
  expect codec.hex(sha256.sha256(entries.sorted().join("\n")))
    == "2c5189765be71969fd6c3292903f2be2ecb389ddd552dd1c490670e44c5e45bb"
}

test "every ending in the vocabulary can come to the table" {
  endings = Set.of((styles + foods).map(word => word.ending))
  for listed in vocabulary.all_words() { expect endings.has(listed.ending) }
}
