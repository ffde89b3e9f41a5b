import ./tables { play, sample_table, swap_of, table_of }

test "the trays show each dish in play, its sounds and its order" {
  var duel = sample_table()
  play(edit duel, "cot hake, pie ride")
  expect trays(duel).lines() == [
    "Round 2 of 20. Served: you 1, Gaston 0.",
    "GASTON'S DISHES                     YOUR DINERS WANT",
    "  bold rye       (b-old r-ye)   ->  cold pie          (k-old p-ye)",
    "  red keen       (r-ed k-een)   ->  red bean          (r-ed b-een)",
    "YOUR DISHES                         HIS DINERS WANT",
    "  pied dice      (p-ide d-ice)  ->  fried rice        (fr-ide r-ice)",
    "  sweet ram      (sw-eet r-am)  ->  sweet ham         (sw-eet h-am)",
    "  pink buck      (p-ink b-uck)  ->  pink duck         (p-ink d-uck)",
  ]
}

test "a swap is told with its menu and its capture" {
  expect move(sample_table(), swap_of(sample_table(), "cot hake")).lines() == [
    "You swap cot hake -> hot cake.",
    "  Menu: hot cake, bold pie, red keen, ride dice, sweet ram, pink buck",
    "  You capture and serve the hot cake!",
  ]
}

test "a dish for the other waiter is told as a gift" {
  expect move(sample_table(), swap_of(sample_table(), "hake ram")).lines().last()
    == "  A gift! Gaston smirks, and serves the sweet ham!"
}

test "the rival's swap can capture a dish, or be a gift" {
  var duel = sample_table()
  play(edit duel, "pie ride")
  expect move(duel, swap_of(duel, "hake ram")).lines()[2..]
    == ["  Gaston captures and serves the sweet ham!"]
  expect move(duel, swap_of(duel, "cot hake")).lines()[2..]
    == ["  A gift! Gaston winces as you serve the hot cake!"]
}

test "a diner remarks on the rival's new dish" {
  var duel = sample_table()
  play(edit duel, "cot hake")
  expect move(duel, swap_of(duel, "pie ride")).lines() == [
    "Gaston swaps pie ride -> rye pied.",
    "  Menu: bold rye, red keen, pied dice, sweet ram, pink buck",
    "  A diner peers at the pied dice and asks for the manager.",
  ]
}

test "a chain has a menu for each swap" {
  swaps = [swap_of(sample_table(), "cot hake"), swap_of(sample_table(), "pie ride")]
  expect chain(sample_table(), swaps).lines() == [
    "  you: cot hake -> hot cake (hot cake for you)",
    "    hot cake, bold pie, red keen, ride dice, sweet ram, pink buck",
    "  Gaston: pie ride -> rye pied",
    "    bold rye, red keen, pied dice, sweet ram, pink buck",
  ]
}

test "a refusal names the word that can't take the other's opening" {
  expect refusal(sample_table(), :not_a_word(taker: 11, giver: 1))
    == "\"buck\" can't take the opening of \"hake\": the result isn't in the vocabulary.\n"
}

test "the ending says why the duel is over, and who won" {
  stuck = table_of("rot rake, rolled rye, red queen, ride rice, sweet ham, rink ruck")
  expect ending(stuck, :won(:rival))
    .starts_with("No swap is left. Served: you 0, Gaston 1.\nGaston wins.")
}

test "two dishes each are told as a draw" {
  tied = table_of("hot cake, cold pie, red keen, fried rice, sweet ram, pink duck")
  expect ending(tied, :drawn).lines() == [
    "Service is over. Served: you 2, Gaston 2.",
    "It's a draw. You hake shands, and split the tips.",
  ]
}

test "an agreed draw is told with the score as it stands" {
  var duel = table_of("hot cake, bold pie, red keen, ride dice, sweet ham, pink buck")
  duel.agree_to_draw()
  expect ending(duel, :drawn).lines() == [
    "You agree to stop. Served: you 1, Gaston 1.",
    "It's a draw. You hake shands, and split the tips.",
  ]
}

test "`rhymes` lists every word, even one that never comes to a table" {
  for word in vocabulary.all_words() {
    expect rhymes(word.spelling()).contains("{word.spelling()} ({word.sounds()})")
  }
}
