// The search behind Gaston's swaps and the chef's hints. It's an alpha-beta search through chains
// of swaps, in which each waiter in turn makes the swap that suits them best. It finds and makes
// swaps only through the game's rules.
import ./best_play { is_best_chain, worth }
import ./game { Game, Outcome, Plate, Swap, Waiter, plate_count, server_of }

// How many swaps to look ahead, counting both waiters'.
pub type Depth = Int where 0 <= it <= 2 * game.max_rounds

// `value` is how good the chain's last table is for the waiter who makes its first swap.
type Chain { swaps: List<Swap>, value: Int }

// A dish with one word right is worth a little, and a win is worth more than any dishes.
const half_dish_value = 10
const dish_value = 100
const win_value = 10_000
const beyond_any_value = 2 * win_value

// Returns the chain that best play leads to. It's shorter than `depth` only if it ends the duel.
pub fn best_chain(duel: Game, depth: Depth) -> List<Swap> {
  // Each of the computer's swaps is one that the player would be allowed too, and it never passes.
  claim game.is_allowed_chain(duel, result)
  claim result.size <= depth
  claim if depth > 0 and result.is_empty() { game.is_over(duel) }

  // Each is as good as any that a search that skips nothing would find.
  claim is_best_chain(duel, result, depth)

  claim terminates
  claim never panics except ["deep recursion"]

  search(duel, depth, -beyond_any_value, beyond_any_value).swaps
}

// The waiter to move can already get `floor` elsewhere, and the other can hold them to `ceiling`.
// So the value is exact between those two, and only a bound outside them.
fn search(duel: Game, depth: Depth, floor: Int, ceiling: Int) -> Chain {
  proved require -beyond_any_value <= floor < ceiling <= beyond_any_value
  claim result.value.abs() < beyond_any_value
  claim if result.value > floor { worth(duel, depth) >= result.value }
  claim if result.value < ceiling { worth(duel, depth) <= result.value }
  claim if floor < result.value < ceiling { is_best_chain(duel, result.swaps, depth) }
  claim game.is_allowed_chain(duel, result.swaps)
  claim result.swaps.size <= depth
  claim if depth > 0 and result.swaps.is_empty() { duel.outcome() is not none }

  waiter = duel.to_move()
  if duel.outcome() is some(outcome) {
    return Chain { swaps: [], value: final_value(outcome, waiter, depth) }
  }

  if depth == 0 { return Chain { swaps: [], value: standing(duel, waiter) } }

  swaps = most_promising_first(duel)
  proof best_play.worth_is_the_best(duel, depth)
  var best = Chain { swaps: [], value: -beyond_any_value }
  for at, swap in swaps {
    // The best chain so far can always be played, whichever way the loop ends.
    invariant game.is_allowed_chain(duel, best.swaps)
    invariant best.swaps.is_empty() == (at == 0)
    invariant if at == 0 {
      best.value == -beyond_any_value
    } else {
      best.value.abs() < beyond_any_value
    }

    invariant every done in 0..at { -worth(duel.after(swaps[done]), depth - 1) <= best.value }
    invariant if best.value > floor {
      -worth(duel.after(best.swaps[0]), depth - 1) == best.value
        and is_best_chain(duel.after(best.swaps[0]), best.swaps[1..], depth - 1)
    }

    reply = search(duel.after(swap), depth - 1, -ceiling, -max(floor, best.value))
    if best.swaps.is_empty() or -reply.value > best.value {
      best = Chain { swaps: [swap] + reply.swaps, value: -reply.value }
    }

    if best.value >= ceiling { return best }
  }

  proof game.one_way_round_is_enough(duel)

  best
}

// Returns the allowed swaps. Trying them in this order lets the search skip more of the rest.
pub fn most_promising_first(duel: Game) -> List<Swap> {
  claim every swap in result { game.is_allowed(duel, swap) }
  claim every swap: Swap {
    if swap.first < swap.second and game.is_allowed(duel, swap) { result.has(swap) }
  }

  claim if result.is_empty() { game.is_over(duel) }

  proof game.one_way_round_is_enough(duel)

  waiter = duel.to_move()
  rated = duel.legal_swaps().map(swap => (swap, standing(duel.after(swap), waiter)))
  rated.sorted_by(((_, lead)) => -lead).map(((swap, _)) => swap)
}

// A win is better the sooner it comes, and a loss the later.
fn final_value(outcome: Outcome, waiter: Waiter, depth_left: Depth) -> Int {
  :won(winner) = outcome else return 0
  if winner == waiter { win_value + depth_left } else { -win_value - depth_left }
}

// Estimates how far ahead this waiter is in a duel that isn't over.
fn standing(duel: Game, waiter: Waiter) -> Int {
  claim result
    == best_play.progress(duel, waiter) - best_play.progress(duel, best_play.other(waiter))

  var lead = 0
  for plate in 0..plate_count {
    invariant lead == range_list(0, plate).sum(
      done => best_play.dish_worth(duel, done) * if server_of(done) == waiter { 1 } else { -1 }
    )

    value = plate_value(duel, plate)
    lead += if server_of(plate) == waiter { value } else { -value }
  }

  lead
}

fn plate_value(duel: Game, plate: Plate) -> Int {
  claim result == best_play.dish_worth(duel, plate)

  if duel.is_served(plate) { return dish_value }
  if duel.is_right(2 * plate) or duel.is_right(2 * plate + 1) { half_dish_value } else { 0 }
}
