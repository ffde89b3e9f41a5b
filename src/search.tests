import ./deal { deal }
import ./tables { picked, play_swap, sample_table, swap_of, table_of }

test "the search takes a win that's there" {
  duel = sample_table()
  expect best_chain(duel, each(1..=4)) == [swap_of(duel, "bold keen")]
}

test "the search looks ahead to stop the other waiter's win" {
  // The rival has one dish, and would win by swapping "dye" and "puck".
  duel = table_of("rot bake, bold dye, bed keen, fried rice, sweet cam, pink puck")
  expect duel.after(swap_of(duel, "dye puck")).outcome() == :won(:rival)
  next = duel.after(best_chain(duel, each(2..=4))[0])
  for reply in next.legal_swaps() { expect next.after(reply).outcome() != :won(:rival) }
}

test "there's no chain once the duel is over" {
  expect best_chain(table_of("hot cake, cold pie, red keen, ride dice, sweet ram, pink buck"), 3)
    == []
}

// Tries every chain, skips none, and takes no value from the search. The higher the answer, the
// better for the player, whoever is to move.
fn plain_value(duel: Game, depth: Depth) -> Int {
  if duel.outcome() is some(outcome) {
    return match outcome {
      :won(:player) => 1000 + depth
      :won(:rival) => -1000 - depth
      :drawn => 0
    }
  }

  if depth == 0 {
    points = [0, 1, 2, 3, 4, 5].map(plate => {
      right = [2 * plate, 2 * plate + 1].count(at => duel.menu[at] == duel.orders[at])
      [0, 1, 10][right]
    })

    return points[..3].sum() - points[3..].sum()
  }

  values = duel.legal_swaps().map(swap => plain_value(duel.after(swap), depth - 1))
  best = if duel.to_move() == :player { values.max() } else { values.min() }
  best else panic("the duel isn't over")
}

fn check_best_chain(start: Game, depth: Depth) {
  var duel = copy start
  value = plain_value(duel, depth)
  chain = best_chain(duel, depth)
  for done, swap in chain {
    play_swap(edit duel, swap)
    expect plain_value(duel, depth - done - 1) == value
  }

  expect chain.size == depth or duel.outcome() is not none
}

test "each swap of a chain is as good as any that a full search finds" (
  table_number: u16,
  picks: [u8],
) {
  var duel = deal(table_number)
  for pick in picks {
    swaps = duel.legal_swaps()
    if not swaps.is_empty() { play_swap(edit duel, picked(swaps, pick)) }
  }

  for depth in 1..=3 { check_best_chain(duel, depth) }
}

test "each swap of a chain of five is as good as any, with a dish captured by each waiter" {
  check_best_chain(table_of("hot cake, bold pie, fed keen, ride dice, sweet ham, pink buck"), 5)
}

test "looking further ahead wins more duels" {
  var wins = 0, losses = 0
  for table_number in 0..20 {
    var duel = deal(table_number)
    while best_chain(duel, if duel.to_move() == :rival { 3 } else { 1 }).first() is some(swap) {
      play_swap(edit duel, swap)
    }

    if duel.outcome() == :won(:rival) { wins += 1 }
    if duel.outcome() == :won(:player) { losses += 1 }
  }

  expect wins >= 14 and losses <= 3
}
