// The chef's opinion of the player's swaps. Nothing here changes a duel.
import ./best_play
import ./forced_win { finds_forced_win }
import ./game { Game, Swap, is_allowed }

// How many swaps the chef looks ahead, counting both waiters' and the one that's being graded.
pub const chef_depth = 6

pub type Grade = winning | open | losing

// A swap that the player made, with the duel as it stood just before it.
pub type Round { pub readonly before: Game, pub readonly swap: Swap }
  claim @before.to_move() == :player and is_allowed(@before, @swap)
  claim @swap.first < @swap.second

// The best grade that a round could have had, and all the swaps that had it.
pub data Slip { grade: Grade, swaps: List<Swap> }

// The grade of an allowed swap, which is itself the first of the six.
pub spec fn grade_of(duel: Game, swap: Swap) -> Grade {
  opaque

  if not is_allowed(duel, swap) { return :losing }
  if best_play.can_force_win(duel.after(swap), :player, 5) { return :winning }
  if best_play.can_force_win(duel.after(swap), :rival, 5) { :losing } else { :open }
}

spec fn beats(a: Grade, b: Grade) -> Bool {
  (a == :winning and b != :winning) or (a == :open and b == :losing)
}

pub spec fn is_slip(round: Round) -> Bool {
  any other: Swap {
    is_allowed(round.before, other)
      and beats(grade_of(round.before, other), grade_of(round.before, round.swap))
  }
}

// Keeps the swap as `swaps` lists it, whichever of its words was typed first.
pub fn Round.new(take before: Game, swap: Swap) -> Round {
  proved require is_allowed(before, swap) and before.to_move() == :player
  claim result.before == before and result.swap == game.in_order(swap)

  Round { before, swap: game.in_order(swap) }
}

pub fn Round.grade(self) -> Grade {
  claim result == grade_of(@before, @swap)

  if is_winning(@before, @swap) { return :winning }
  if is_losing(@before, @swap) { :losing } else { :open }
}

// Returns none if no allowed swap had a better grade. It looks only for grades that would be
// better, since ruling out a loss takes far longer than ruling out a win.
pub fn Round.slip(self) -> Slip? {
  claim (result is not none) == is_slip(self)

  // It names only swaps that were allowed then, and that had the grade that it gives.
  claim if result is some(slip) {
    not slip.swaps.is_empty() and every swap in slip.swaps {
      is_allowed(@before, swap) and grade_of(@before, swap) == slip.grade
    }
  }

  // No swap had a better grade, and none with that grade is left out.
  claim if result is some(slip) {
    every swap: Swap {
      if is_allowed(@before, swap) {
        not beats(grade_of(@before, swap), slip.grade)
          and if grade_of(@before, swap) == slip.grade { slip.swaps.has(game.in_order(swap)) }
      }
    }
  }

  own = @grade()
  if own == :winning { return none }
  allowed = @before.legal_swaps()
  proof each_grade_is_listed(@before)

  winning = allowed.filter(swap => is_winning(@before, swap))
  prove every swap in allowed { winning.has(swap) == (grade_of(@before, swap) == :winning) }
  if not winning.is_empty() { return Slip { grade: :winning, swaps: winning } }

  if own == :open { return none }
  open = allowed.filter(swap => not is_losing(@before, swap))
  prove every swap in allowed { grade_of(@before, swap) != :winning }
  prove every swap in open { grade_of(@before, swap) == :open }
  prove every swap in allowed { open.has(swap) == (grade_of(@before, swap) == :open) }
  if open.is_empty() { none } else { Slip { grade: :open, swaps: open } }
}

// Each allowed swap is in `legal_swaps` one way round, and has the same grade there.
proof fn each_grade_is_listed(duel: Game) {
  claim every swap: Swap {
    if is_allowed(duel, swap) {
      duel.legal_swaps().has(game.in_order(swap))
        and grade_of(duel, game.in_order(swap)) == grade_of(duel, swap)
    }
  }

  game.one_way_round_is_enough(duel)
}

// Returns the number of the last round that has a slip. The first is round 1.
pub fn last_slip(rounds: [Round]) -> Int? {
  claim if result is some(number) { 1 <= number <= rounds.size and is_slip(rounds[number - 1]) }
  claim every at in (result else 0)..rounds.size { not is_slip(rounds[at]) }

  (try rounds.find_last_where(round => round.slip() is not none)) + 1
}

fn is_winning(duel: Game, swap: Swap) -> Bool {
  proved require is_allowed(duel, swap)
  claim result == (grade_of(duel, swap) == :winning)

  finds_forced_win(duel.after(swap), :player, chef_depth - 1)
}

fn is_losing(duel: Game, swap: Swap) -> Bool {
  proved require is_allowed(duel, swap)
  claim if grade_of(duel, swap) != :winning { result == (grade_of(duel, swap) == :losing) }

  finds_forced_win(duel.after(swap), :rival, chef_depth - 1)
}

// Whether the player has won after at most `swaps` more, by making any swap that a retry's hint
// could begin with, whichever allowed swaps the rival makes.
spec fn hints_win(duel: Game, swaps: Size) -> Bool {
  decreases swaps

  if game.is_over(duel) { return best_play.lead(duel, :player) > 0 }
  if swaps == 0 { return false }
  every swap: Swap {
    if is_allowed(duel, swap)
        and (duel.to_move() == :rival or best_play.is_best_swap(duel, swap, 6)) {
      hints_win(duel.after(swap), swaps - 1)
    }
  }
}

proof fn hints_keep_a_win(duel: Game, swaps: Size) {
  require swaps <= 6 and best_play.can_force_win(duel, :player, swaps)
  decreases swaps
  claim hints_win(duel, swaps)

  if game.is_over(duel) or swaps == 0 { return }
  prove every swap: Swap {
    if is_allowed(duel, swap)
        and (duel.to_move() == :rival or best_play.is_best_swap(duel, swap, 6)) {
      hints_win(duel.after(swap), swaps - 1)
    }
  } by {
    if duel.to_move() == :player { best_play.best_swap_is_no_blunder(duel, swap, 6, swaps) }
    hints_keep_a_win(duel.after(swap), swaps - 1)
  }
}

// If a review shows a winning swap in a round, following the hints from that round always wins.
pub proof fn hints_win_a_retry(round: Round, shown: Swap) {
  require is_allowed(round.before, shown) and grade_of(round.before, shown) == :winning
  claim hints_win(round.before, 6)

  hints_keep_a_win(round.before, 6)
}
