// The search behind a review's grades and Gaston's answer to an offer of a draw. It asks only
// whether a waiter can force a win, so it can stop sooner than the search for a best chain does.
import ./best_play
import ./game { Game, Place, Plate, Swap, Waiter, server_of }
import ./search { Depth, most_promising_first }

// Whether this waiter can be sure to have won after at most `depth` more swaps.
pub fn finds_forced_win(duel: Game, waiter: Waiter, depth: Depth) -> Bool {
  claim result == best_play.can_force_win(duel, waiter, depth)
  claim never panics except ["deep recursion"]

  if duel.outcome() is some(outcome) { return outcome == :won(waiter) }
  if depth == 0 { return false }
  is_own_turn = duel.to_move() == waiter
  if depth == 1 and is_own_turn { return can_win_at_once(duel) }

  // Near the end of a chain, listing and sorting the swaps costs more than it saves.
  swaps = if depth > 2 { most_promising_first(duel) } else { game.all_swaps }
  proof game.one_way_round_is_enough(duel)

  // On their own turn one winning swap is enough, and on the other's one escape is too many.
  for at, swap in swaps {
    invariant every tried in swaps[..at] {
      if game.is_allowed(duel, tried) {
        best_play.can_force_win(duel.after(tried), waiter, depth - 1) != is_own_turn
      }
    }

    if duel.refusal(swap) is not none { continue }
    is_won = finds_forced_win(duel.after(swap), waiter, depth - 1)
    if is_won == is_own_turn { return is_won }
  }

  not is_own_turn
}

// Most of a review's time goes here, so each way to win plays out only the few swaps that could.
fn can_win_at_once(duel: Game) -> Bool {
  claim result == any swap: Swap {
    game.is_allowed(duel, swap) and best_play.can_force_win(duel.after(swap), duel.to_move(), 0)
  }

  proof game.one_way_round_is_enough(duel)
  can_win_by_capture(duel) or can_win_by_leaving_no_swap(duel)
}

// Whether the swap is allowed, and ends the duel with the mover ahead.
fn wins(duel: Game, swap: Swap) -> Bool {
  claim result
    == (game.is_allowed(duel, swap)
      and best_play.can_force_win(duel.after(swap), duel.to_move(), 0))

  duel.refusal(swap) is none and duel.after(swap).outcome() == :won(duel.to_move())
}

// ---- Winning by a capture ----

fn can_win_by_capture(duel: Game) -> Bool {
  game.all_swaps.any(swap => may_capture(duel, swap) and wins(duel, swap))
}

// A quick test that passes every swap that captures a dish for the mover, and few others.
fn may_capture(duel: Game, swap: Swap) -> Bool {
  may_finish_dish(duel, swap.first, swap.second) or may_finish_dish(duel, swap.second, swap.first)
}

// Whether the taker gets the opening that the mover's diner wants, while the other word on its
// plate is right already or is changing too.
fn may_finish_dish(duel: Game, taker: Place, giver: Place) -> Bool {
  beside = if taker % 2 == 0 { taker + 1 } else { taker - 1 }
  duel.menu[giver].opening == duel.orders[taker].opening
    and server_of(taker / 2) == duel.to_move()
    and (beside == giver or duel.is_right(beside))
}

// A swap that fails `may_capture` gains the mover nothing, and the other's dishes stay captured.
proof fn mover_captures_nothing(duel: Game, swap: Swap) {
  require game.is_allowed(duel, swap) and not may_capture(duel, swap)

  spec next = duel.after(swap)
  spec waiter = duel.to_move()
  claim every plate: Plate {
    if server_of(plate) == waiter { next.is_served(plate) == duel.is_served(plate) }
  }

  claim game.captures(next, waiter) == game.captures(duel, waiter)
  claim best_play.lead(next, waiter) <= best_play.lead(duel, waiter)
}

// ---- Winning by leaving no swap ----

// With no new dish, a swap wins only if the mover is ahead already and the other is left with no
// reply. Looking for a reply to each swap is slow, so this first finds a few spares.
//
// A spare is a swap that's allowed now, and is sure to be a reply to any such swap of two other
// words. Its own words stay as they are, so it still makes listed words, and their plates stay in
// play, since the mover gains no dish and the other, who is behind, has none. `is_spare` sees to
// the rest: the kitchen will still be open, and the table will be a new one.
//
// So only a swap that shares a word with every spare can win, and only those are played out.
fn can_win_by_leaving_no_swap(duel: Game) -> Bool {
  claim if result { game.all_swaps.any(swap => wins(duel, swap)) }
  claim every swap in game.all_swaps {
    if wins(duel, swap) and not may_capture(duel, swap) { result }
  }

  waiter = duel.to_move()
  prove every swap in game.all_swaps {
    if wins(duel, swap) and not may_capture(duel, swap) { best_play.lead(duel, waiter) > 0 }
  } by {
    mover_captures_nothing(duel, swap)
  }

  if duel.score(waiter) <= duel.score(if waiter == :player { :rival } else { :player }) {
    return false
  }

  spares = spare_swaps(duel)
  prove every swap in game.all_swaps {
    every spare in spares {
      if wins(duel, swap) and not may_capture(duel, swap) { share_a_word(spare, swap) }
    }
  } by {
    spare_is_a_reply(duel, swap, spare)
  }

  game.all_swaps.any(swap => spares.all(spare => share_a_word(spare, swap)) and wins(duel, swap))
}

// Returns spares that share no word. Three are enough, since a swap has only two words to share.
fn spare_swaps(duel: Game) -> List<Swap> {
  claim every spare in result { is_spare(duel, spare) }

  var spares = List<Swap>()
  for swap in game.all_swaps {
    if spares.any(spare => share_a_word(spare, swap)) or not is_spare(duel, swap) { continue }
    spares.push(swap)
    if spares.size == 3 { break }
  }

  spares
}

// Whether the swap is allowed now, the kitchen will be open after one more swap, and no earlier
// table had both of the words that it makes.
fn is_spare(duel: Game, swap: Swap) -> Bool {
  if duel.earlier.size + 1 >= 2 * game.max_rounds or duel.refusal(swap) is not none { return false }
  Swap { first, second } = swap
  next = game.swapped(duel.menu, swap)
  duel.earlier.all(past => past[first] != next[first] or past[second] != next[second])
}

fn share_a_word(a: Swap, b: Swap) -> Bool {
  a.first == b.first or a.first == b.second or a.second == b.first or a.second == b.second
}

// A spare is still allowed after a swap of two other words that keeps a lead with no new dish.
proof fn spare_is_a_reply(duel: Game, swap: Swap, spare: Swap) {
  require game.is_allowed(duel, swap) and not may_capture(duel, swap)
  require best_play.lead(duel.after(swap), duel.to_move()) > 0
  require is_spare(duel, spare) and not share_a_word(spare, swap)
  claim game.is_allowed(duel.after(swap), spare)

  spec next = duel.after(swap)
  spec waiter = duel.to_move()
  mover_captures_nothing(duel, swap)

  // The mover leads with one dish, so the other has none, and the spare's plates are still in play.
  prove game.captures(next, best_play.other(waiter)) == 0
  prove every plate: Plate {
    if server_of(plate) != waiter { not next.is_served(plate) }
  }

  prove not next.is_served(spare.first / 2) and not next.is_served(spare.second / 2)

  // The table that it makes has its two new words, so it's no repeat.
  prove not next.earlier.has(game.swapped(next.menu, spare))
}
