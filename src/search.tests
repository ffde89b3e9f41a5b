import ./deal { deal }
import ./tables { play, swap_of, table_of }

test "it takes a win that's there" {
  duel = table_of("cot hake, bold pie, red keen, ride dice, sweet ram, pink buck")
  expect best_chain(duel, each(1..=4)) == [swap_of(duel, "bold", "keen")]
}

test "it looks ahead to stop the other waiter's win" {
  // The rival has one dish, and would win by swapping "dye" and "puck".
  duel = table_of("rot bake, bold dye, bed keen, fried rice, sweet cam, pink puck")
  expect duel.after(swap_of(duel, "dye", "puck")).outcome() == :won(:rival)
  next = duel.after(best_chain(duel, each(2..=4))[0])
  for reply in next.legal_swaps() { expect next.after(reply).outcome() != :won(:rival) }
}

test "there's no chain once the duel is over" {
  expect best_chain(table_of("hot cake, cold pie, red keen, ride dice, sweet ram, pink buck"), 3)
    == []
}

// Tries every chain, and skips none.
fn plain_value(duel: Game, depth: Depth) -> Int {
  if duel.outcome() is some(outcome) { return final_value(outcome, duel.to_move(), depth) }
  if depth == 0 { return standing(duel, duel.to_move()) }
  duel.legal_swaps().map(swap => -plain_value(duel.after(swap), depth - 1)).max()
    else panic("the duel isn't over")
}

test "each swap of a chain is as good as any that a full search finds" (seed: u16, picks: [u8]) {
  var duel = deal(seed)
  for pick in picks {
    swaps = duel.legal_swaps()
    if not swaps.is_empty() { duel.play(swaps[Int(pick) % swaps.size]) }
  }

  chain = best_chain(duel, 3)
  for done, swap in chain {
    expect -plain_value(duel.after(swap), 2 - done) == plain_value(duel, 3 - done)
    duel.play(swap)
  }

  expect chain.size == 3 or duel.outcome() is not none
}

test "looking further ahead wins more duels" {
  var wins = 0, losses = 0
  for seed in 0..20 {
    var duel = deal(seed)
    while best_chain(duel, if duel.to_move() == :rival { 3 } else { 1 }).first() is some(swap) {
      duel.play(swap)
    }

    if duel.outcome() == :won(:rival) { wins += 1 }
    if duel.outcome() == :won(:player) { losses += 1 }
  }

  expect wins >= 14 and losses <= 3
}
