import random
import ./deal { deal }
import ./tables { plain_can_force_win, play_swap, table_of }

test "a waiter who's ahead can win by leaving no swap, and one who isn't can't" {
  (third, is_won) = each(("red bean", true), ("red queen", false))
  duel = table_of("squat rake, rolled rye, {third}, ride rice, sweet tram, rink ruck")
  expect finds_forced_win(duel, :player, 1) == is_won
}

test "a win is seen just when a plain search sees it, all through a duel" (table_number: u16) {
  var duel = deal(table_number), rng = random.new(table_number)
  while rng.choice(duel.legal_swaps()) is some(swap) {
    for waiter in Waiter.all {
      for depth in 1..=2 {
        expect finds_forced_win(duel, waiter, depth) == plain_can_force_win(duel, waiter, depth)
      }
    }

    play_swap(edit duel, swap)
  }
}
