import ./tables { menu_of, play, play_swap, quiet_swap, sample_table, swap_of, table_of, word }

test "a swap exchanges two openings, and passes the turn" {
  var duel = sample_table()
  expect duel.to_move() == :player
  play(edit duel, "cot ram")
  expect duel.menu == menu_of("rot hake, bold pie, red keen, ride dice, sweet cam, pink buck")
  expect duel.to_move() == :rival
}

test "both results have to be listed, and a refused swap changes nothing" {
  var duel = sample_table()
  Swap { first: hake, second: buck } = swap_of(duel, "hake buck")
  expect duel.refusal(swap_of(duel, "hake buck")) == :not_a_word(taker: buck, giver: hake)
  expect duel.refusal(swap_of(duel, "buck hake")) == :not_a_word(taker: buck, giver: hake)
  expect play(edit duel, "hake buck") fails :not_a_word(_, _)
  expect duel == sample_table()
}

test "a swap that would leave the table as it is, is refused" {
  var duel = sample_table()
  expect play(edit duel, each("cot keen", "cot cot")) fails :same_opening
}

test "a swap can't be undone, at once or by a longer way round" {
  var duel = sample_table()
  play(edit duel, "cot ram")
  expect play(edit duel, "rot cam") fails :repeats_table
  play(edit duel, "pie ride, rot cam")
  expect play(edit duel, "rye pied") fails :repeats_table
}

test "a dish that matches its order is captured, and leaves play" {
  var duel = sample_table()
  play(edit duel, "cot hake")
  expect (duel.score(:player), duel.score(:rival)) == (1, 0)
  expect play(edit duel, "hot ram") fails :already_served(0)
  expect play(edit duel, "ram cake") fails :already_served(1)
  expect duel.outcome() is none
}

test "a dish goes to its diner's waiter, whoever made the swap" {
  var duel = sample_table()
  play(edit duel, "hake ram")
  expect (duel.score(:player), duel.score(:rival)) == (0, 1)
}

test "the second dish wins, and one swap may capture two" {
  var duel = sample_table()
  play(edit duel, "bold keen")
  expect duel.outcome() == :won(:player)
  expect play(edit duel, "cot hake") fails :duel_over
}

test "a swap that gives each waiter a second dish is a draw" {
  var duel = table_of("hot cake, cold dye, red keen, fried rice, sweet ram, pink puck")
  play(edit duel, "dye puck")
  expect duel.outcome() == :drawn
}

test "when no swap is left, the score decides" {
  duel = table_of("rot rake, rolled rye, red bean, ride rice, sweet ham, rink ruck")
  expect duel.outcome() == :drawn

  behind = table_of("rot rake, rolled rye, red queen, ride rice, sweet ham, rink ruck")
  expect behind.outcome() == :won(:rival)
}

test "the kitchen closes after twenty rounds" {
  var duel = sample_table()
  for _ in 0..40 {
    expect duel.outcome() is none
    play_swap(edit duel, quiet_swap(duel))
  }

  expect duel.outcome() == :drawn
}

test "an agreed draw ends the duel, and leaves the table as it is" {
  var duel = sample_table()
  duel.agree_to_draw()
  expect duel.outcome() == :drawn
  expect play(edit duel, "cot hake") fails :duel_over
  expect duel.menu == sample_table().menu and duel.earlier.is_empty()
}

test "a table with an unlisted word can't be set" {
  var menu = sample_table().menu
  menu[11] = word("buck").with_opening_of(word("hake"))
  expect Game.start(sample_table().orders, menu) is none
  expect Game.start(menu, sample_table().menu) is none
}
