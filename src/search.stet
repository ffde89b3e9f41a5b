// The computer's thinking: an alpha-beta search through chains of swaps, in which each waiter in
// turn makes the swap that suits them best. It finds and makes swaps only through the game's rules.
import ./best_play { is_best_chain, worth }
import ./game { Game, Outcome, Place, Plate, Swap, Waiter, plate_count, server_of }

// How many swaps to look ahead, counting both waiters'.
pub type Depth = Int where 0 <= it <= 2 * game.max_rounds

// `value` is how good the chain's last table is for the waiter who makes its first swap.
type Chain { swaps: List<Swap>, value: Int }

// A dish with one word right is worth a little, and a win is worth more than any dishes.
const half_dish_value = 10
const dish_value = 100
const win_value = 10_000
const beyond_any_value = 2 * win_value

// Returns the chain that best play leads to. It's shorter than `depth` only if it ends the duel.
pub fn best_chain(duel: Game, depth: Depth) -> List<Swap> {
  // Each of the computer's swaps is one that the player would be allowed too, and it never passes.
  claim game.is_allowed_chain(duel, result)
  claim result.size <= depth
  claim if depth > 0 and result.is_empty() { game.is_over(duel) }

  // Each is as good as any that a search that skips nothing would find.
  claim is_best_chain(duel, result, depth)

  claim terminates
  claim never panics except ["deep recursion"]

  search(duel, depth, -beyond_any_value, beyond_any_value).swaps
}

// The waiter to move can already get `floor` elsewhere, and the other can hold them to `ceiling`.
// So the value is exact between those two, and only a bound outside them.
fn search(duel: Game, depth: Depth, floor: Int, ceiling: Int) -> Chain {
  proved require -beyond_any_value <= floor < ceiling <= beyond_any_value
  claim result.value.abs() < beyond_any_value
  claim if result.value > floor { worth(duel, depth) >= result.value }
  claim if result.value < ceiling { worth(duel, depth) <= result.value }
  claim if floor < result.value < ceiling { is_best_chain(duel, result.swaps, depth) }
  claim game.is_allowed_chain(duel, result.swaps)
  claim result.swaps.size <= depth
  claim if depth > 0 and result.swaps.is_empty() { duel.outcome() is not none }

  waiter = duel.to_move()
  if duel.outcome() is some(outcome) {
    return Chain { swaps: [], value: final_value(outcome, waiter, depth) }
  }

  if depth == 0 { return Chain { swaps: [], value: standing(duel, waiter) } }

  swaps = most_promising_first(duel)
  proof best_play.worth_is_the_best(duel, depth)
  var best = Chain { swaps: [], value: -beyond_any_value }
  for at, swap in swaps {
    // The best chain so far can always be played, whichever way the loop ends.
    invariant game.is_allowed_chain(duel, best.swaps)
    invariant best.swaps.is_empty() == (at == 0)
    invariant if at == 0 {
      best.value == -beyond_any_value
    } else {
      best.value.abs() < beyond_any_value
    }

    invariant every done in 0..at { -worth(duel.after(swaps[done]), depth - 1) <= best.value }
    invariant if best.value > floor {
      -worth(duel.after(best.swaps[0]), depth - 1) == best.value
        and is_best_chain(duel.after(best.swaps[0]), best.swaps[1..], depth - 1)
    }

    reply = search(duel.after(swap), depth - 1, -ceiling, -max(floor, best.value))
    if best.swaps.is_empty() or -reply.value > best.value {
      best = Chain { swaps: [swap] + reply.swaps, value: -reply.value }
    }

    if best.value >= ceiling { return best }
  }

  proof game.one_way_round_is_enough(duel)

  best
}

// Whether this waiter can be sure to have won after at most `depth` more swaps.
pub fn can_force_win(duel: Game, waiter: Waiter, depth: Depth) -> Bool {
  claim result == best_play.can_force_win(duel, waiter, depth)
  claim never panics except ["deep recursion"]

  if duel.outcome() is some(outcome) { return outcome == :won(waiter) }
  if depth == 0 { return false }
  is_own_turn = duel.to_move() == waiter
  if depth == 1 and is_own_turn { return can_win_at_once(duel) }

  // Near the end of a chain, listing and sorting the swaps costs more than it saves.
  swaps = if depth > 2 { most_promising_first(duel) } else { game.all_swaps }
  proof game.one_way_round_is_enough(duel)

  // On their own turn one winning swap is enough, and on the other's one escape is too many.
  for at, swap in swaps {
    invariant every tried in swaps[..at] {
      if game.is_allowed(duel, tried) {
        best_play.can_force_win(duel.after(tried), waiter, depth - 1) != is_own_turn
      }
    }

    if duel.refusal(swap) is not none { continue }
    is_won = can_force_win(duel.after(swap), waiter, depth - 1)
    if is_won == is_own_turn { return is_won }
  }

  not is_own_turn
}

// Most of a review's time goes here, so it plays out only the few swaps that could win.
fn can_win_at_once(duel: Game) -> Bool {
  claim result == any swap: Swap {
    game.is_allowed(duel, swap) and best_play.can_force_win(duel.after(swap), duel.to_move(), 0)
  }

  waiter = duel.to_move()
  proof game.one_way_round_is_enough(duel)

  if game.all_swaps.any(swap => may_capture(duel, swap) and wins(duel, swap)) { return true }

  // Without a new dish, the mover has to be ahead already, and to leave no reply.
  prove every swap in game.all_swaps {
    if wins(duel, swap) { best_play.lead(duel, waiter) > 0 }
  } by {
    mover_captures_nothing(duel, swap)
  }

  if duel.score(waiter) <= duel.score(if waiter == :player { :rival } else { :player }) {
    return false
  }

  spares = spare_swaps(duel)
  prove every swap in game.all_swaps {
    every spare in spares {
      if wins(duel, swap) { share_a_word(spare, swap) }
    }
  } by {
    spare_is_a_reply(duel, swap, spare)
  }

  game.all_swaps.any(swap => spares.all(spare => share_a_word(spare, swap)) and wins(duel, swap))
}

// Whether the swap is allowed, and ends the duel with the mover ahead.
fn wins(duel: Game, swap: Swap) -> Bool {
  claim result
    == (game.is_allowed(duel, swap)
      and best_play.can_force_win(duel.after(swap), duel.to_move(), 0))

  duel.refusal(swap) is none and duel.after(swap).outcome() == :won(duel.to_move())
}

fn may_capture(duel: Game, swap: Swap) -> Bool {
  may_finish_dish(duel, swap.first, swap.second) or may_finish_dish(duel, swap.second, swap.first)
}

// Whether the taker gets the opening that the mover's diner wants, while the other word on its
// plate is right already or is changing too.
fn may_finish_dish(duel: Game, taker: Place, giver: Place) -> Bool {
  beside = if taker % 2 == 0 { taker + 1 } else { taker - 1 }
  duel.menu[giver].opening == duel.orders[taker].opening
    and server_of(taker / 2) == duel.to_move()
    and (beside == giver or duel.is_right(beside))
}

// Any other swap captures no dish for the mover, and the other's dishes stay captured.
proof fn mover_captures_nothing(duel: Game, swap: Swap) {
  require game.is_allowed(duel, swap) and not may_capture(duel, swap)

  spec next = duel.after(swap)
  spec waiter = duel.to_move()
  claim every plate: Plate {
    if server_of(plate) == waiter { next.is_served(plate) == duel.is_served(plate) }
  }

  claim game.captures(next, waiter) == game.captures(duel, waiter)
  claim best_play.lead(next, waiter) <= best_play.lead(duel, waiter)
}

// Returns spare swaps that share no word. Three are enough, since no swap can spoil more than two.
fn spare_swaps(duel: Game) -> List<Swap> {
  claim every spare in result { is_spare(duel, spare) }

  var spares = List<Swap>()
  for swap in game.all_swaps {
    if spares.any(spare => share_a_word(spare, swap)) or not is_spare(duel, swap) { continue }
    spares.push(swap)
    if spares.size == 3 { break }
  }

  spares
}

// A spare swap is allowed now, and would still be after a quiet swap of two other words. The
// kitchen would be open, and no earlier table had both of the words that it makes.
fn is_spare(duel: Game, swap: Swap) -> Bool {
  if duel.earlier.size + 1 >= 2 * game.max_rounds or duel.refusal(swap) is not none { return false }
  Swap { first, second } = swap
  next = game.swapped(duel.menu, swap)
  duel.earlier.all(past => past[first] != next[first] or past[second] != next[second])
}

// So a swap that leaves the mover ahead with no new dish can win only by spoiling every spare.
proof fn spare_is_a_reply(duel: Game, swap: Swap, spare: Swap) {
  require game.is_allowed(duel, swap) and not may_capture(duel, swap)
  require best_play.lead(duel.after(swap), duel.to_move()) > 0
  require is_spare(duel, spare) and not share_a_word(spare, swap)
  claim game.is_allowed(duel.after(swap), spare)

  spec next = duel.after(swap)
  spec waiter = duel.to_move()
  mover_captures_nothing(duel, swap)

  // The mover leads with one dish, so the other has none, and the spare's plates are still in play.
  prove game.captures(next, best_play.other(waiter)) == 0
  prove every plate: Plate {
    if server_of(plate) != waiter { not next.is_served(plate) }
  }

  prove not next.is_served(spare.first / 2) and not next.is_served(spare.second / 2)

  // The table that it makes has its two new words, so it's no repeat.
  prove not next.earlier.has(game.swapped(next.menu, spare))
}

fn share_a_word(a: Swap, b: Swap) -> Bool {
  a.first == b.first or a.first == b.second or a.second == b.first or a.second == b.second
}

// Returns the allowed swaps. Trying them in this order lets the search skip more of the rest.
fn most_promising_first(duel: Game) -> List<Swap> {
  claim every swap in result { game.is_allowed(duel, swap) }
  claim every swap: Swap {
    if swap.first < swap.second and game.is_allowed(duel, swap) { result.has(swap) }
  }

  claim if result.is_empty() { game.is_over(duel) }

  proof game.one_way_round_is_enough(duel)

  waiter = duel.to_move()
  rated = duel.legal_swaps().map(swap => (swap, standing(duel.after(swap), waiter)))
  rated.sorted_by(((_, lead)) => -lead).map(((swap, _)) => swap)
}

// A win is better the sooner it comes, and a loss the later.
fn final_value(outcome: Outcome, waiter: Waiter, depth_left: Depth) -> Int {
  :won(winner) = outcome else return 0
  if winner == waiter { win_value + depth_left } else { -win_value - depth_left }
}

// Estimates how far ahead this waiter is in a duel that isn't over.
fn standing(duel: Game, waiter: Waiter) -> Int {
  claim result
    == best_play.progress(duel, waiter) - best_play.progress(duel, best_play.other(waiter))

  var lead = 0
  for plate in 0..plate_count {
    invariant lead == range_list(0, plate).sum(
      done => best_play.dish_worth(duel, done) * if server_of(done) == waiter { 1 } else { -1 }
    )

    value = plate_value(duel, plate)
    lead += if server_of(plate) == waiter { value } else { -value }
  }

  lead
}

fn plate_value(duel: Game, plate: Plate) -> Int {
  claim result == best_play.dish_worth(duel, plate)

  if duel.is_served(plate) { return dish_value }
  if duel.is_right(2 * plate) or duel.is_right(2 * plate + 1) { half_dish_value } else { 0 }
}
