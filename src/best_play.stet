// What it means to play well, for the search's claims. None of this runs, and it shares no values
// with the search.
import ./game { Game, Plate, Swap, Waiter, captures, is_allowed, is_over }

pub spec fn other(waiter: Waiter) -> Waiter {
  if waiter == :player { :rival } else { :player }
}

pub spec fn lead(duel: Game, waiter: Waiter) -> Int {
  captures(duel, waiter) - captures(duel, other(waiter))
}

// Counts 100 for a captured dish, and 10 for a dish with one word right.
pub spec fn dish_worth(duel: Game, plate: Plate) -> Int {
  opaque

  claim 0 <= result <= 100

  is_first_right = duel.menu[2 * plate] == duel.orders[2 * plate]
  is_second_right = duel.menu[2 * plate + 1] == duel.orders[2 * plate + 1]
  if is_first_right and is_second_right { return 100 }
  if is_first_right or is_second_right { 10 } else { 0 }
}

pub spec fn progress(duel: Game, waiter: Waiter) -> Int {
  first = if waiter == :player { 0 } else { 3 }
  dish_worth(duel, first) + dish_worth(duel, first + 1) + dish_worth(duel, first + 2)
}

// What the waiter to move gets if both look `depth` swaps ahead, and try every swap.
pub spec fn worth(duel: Game, depth: Size) -> Int {
  opaque

  decreases (depth, 1, 0)

  waiter = duel.to_move()
  if is_over(duel) { return lead(duel, waiter).sign() * (10_000 + depth) }
  if depth == 0 {
    return progress(duel, waiter) - progress(duel, other(waiter))
  }

  best_among(duel, game.all_swaps, depth - 1) else 0
}

// Returns the most that one of these swaps gets, or none if none of them is allowed.
spec fn best_among(duel: Game, swaps: [Swap], depth_after: Size) -> Int? {
  decreases (depth_after + 1, 0, swaps.size)

  swap = swaps.last() else return none
  rest = best_among(duel, swaps[..swaps.size - 1], depth_after)
  if not is_allowed(duel, swap) { return rest }
  value = -worth(duel.after(swap), depth_after)
  max(value, rest else value)
}

proof fn best_among_is_the_best(duel: Game, swaps: [Swap], depth_after: Size) {
  claim every swap in swaps {
    if is_allowed(duel, swap) {
      best_among(duel, swaps, depth_after) is some(best)
        and -worth(duel.after(swap), depth_after) <= best
    }
  }

  claim if best_among(duel, swaps, depth_after) is some(best) {
    any swap in swaps {
      is_allowed(duel, swap) and -worth(duel.after(swap), depth_after) == best
    }
  }

  if swaps.size > 0 {
    best_among_is_the_best(duel, swaps[..swaps.size - 1], depth_after)
  }
}

pub proof fn worth_is_the_best(duel: Game, depth: Size) {
  require depth > 0 and not is_over(duel)
  claim every swap: Swap {
    if is_allowed(duel, swap) { -worth(duel.after(swap), depth - 1) <= worth(duel, depth) }
  }

  claim any swap: Swap { is_best_swap(duel, swap, depth) }

  best_among_is_the_best(duel, game.all_swaps, depth - 1)
  game.one_way_round_is_enough(duel)
}

pub spec fn is_best_swap(duel: Game, swap: Swap, depth: Size) -> Bool {
  depth > 0 and is_allowed(duel, swap) and -worth(duel.after(swap), depth - 1) == worth(duel, depth)
}

// Each waiter in turn makes a best swap, until `depth` are made or the duel is over.
pub spec fn is_best_chain(duel: Game, swaps: [Swap], depth: Size) -> Bool {
  decreases swaps.size

  swap = swaps.first() else return depth == 0 or is_over(duel)
  is_best_swap(duel, swap, depth) and is_best_chain(duel.after(swap), swaps[1..], depth - 1)
}

// Whether this waiter can be sure to have won after at most `swaps` more, whatever the other does.
// It has no values in it, so a mistake in those above would show as a disagreement with it.
pub spec fn can_force_win(duel: Game, waiter: Waiter, swaps: Size) -> Bool {
  opaque

  decreases swaps

  if is_over(duel) { return lead(duel, waiter) > 0 }
  if swaps == 0 { return false }
  if duel.to_move() == waiter {
    any swap: Swap {
      is_allowed(duel, swap) and can_force_win(duel.after(swap), waiter, swaps - 1)
    }
  } else {
    every swap: Swap {
      if is_allowed(duel, swap) { can_force_win(duel.after(swap), waiter, swaps - 1) }
    }
  }
}

proof fn worth_shows_wins(duel: Game, waiter: Waiter, depth: Size, swaps: Size) {
  require swaps <= depth
  decreases swaps
  claim can_force_win(duel, waiter, swaps)
    == (worth_to(waiter, duel, depth) >= 10_000 + depth - swaps)

  if is_over(duel) { return }
  if swaps == 0 {
    worth_is_bounded(duel, depth)
    return
  }

  worth_is_the_best(duel, depth)
  prove every swap: Swap {
    if is_allowed(duel, swap) {
      can_force_win(duel.after(swap), waiter, swaps - 1)
        == (worth_to(waiter, duel.after(swap), depth - 1) >= 10_000 + depth - swaps)
    }
  } by {
    worth_shows_wins(duel.after(swap), waiter, depth - 1, swaps - 1)
  }
}

spec fn worth_to(waiter: Waiter, duel: Game, depth: Size) -> Int {
  if duel.to_move() == waiter { worth(duel, depth) } else { -worth(duel, depth) }
}

proof fn worth_is_bounded(duel: Game, depth: Size) {
  decreases depth
  claim worth(duel, depth).abs() <= 10_000 + depth
  claim if not is_over(duel) { worth(duel, depth).abs() < 10_000 + depth }

  if is_over(duel) or depth == 0 { return }
  worth_is_the_best(duel, depth)
  prove every swap: Swap {
    if is_allowed(duel, swap) { worth(duel.after(swap), depth - 1).abs() < 10_000 + depth }
  } by {
    worth_is_bounded(duel.after(swap), depth - 1)
  }
}

// A best swap never lets a win that's in sight slip or wait, and never causes or hastens a loss.
pub proof fn best_swap_is_no_blunder(duel: Game, swap: Swap, depth: Size, swaps: Size) {
  require is_best_swap(duel, swap, depth) and 1 <= swaps <= depth
  claim if can_force_win(duel, duel.to_move(), swaps) {
    can_force_win(duel.after(swap), duel.to_move(), swaps - 1)
  }

  claim if can_force_win(duel.after(swap), other(duel.to_move()), swaps - 1) {
    can_force_win(duel, other(duel.to_move()), swaps)
  }

  worth_shows_wins(duel, :player, depth, swaps)
  worth_shows_wins(duel, :rival, depth, swaps)
  worth_shows_wins(duel.after(swap), :player, depth - 1, swaps - 1)
  worth_shows_wins(duel.after(swap), :rival, depth - 1, swaps - 1)
}
