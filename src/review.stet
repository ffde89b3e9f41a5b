// The chef's opinion of the player's swaps. Nothing here changes a duel.
import ./game { Game, Swap, is_allowed }
import ./search { can_force_win }

// How many swaps the chef looks ahead, counting both waiters' and the one that's being graded.
pub const chef_depth = 6

pub type Grade = winning | open | losing

// A swap that the player made, with the duel as it stood just before it.
pub type Round { pub readonly before: Game, pub readonly swap: Swap }

// The best grade that a round could have had, and all the swaps that had it.
pub data Slip { grade: Grade, swaps: List<Swap> }

// Keeps the swap as `swaps` lists it, whichever of its words was typed first.
pub fn Round.new(take before: Game, swap: Swap) -> Round {
  proved require is_allowed(before, swap) and before.to_move() == :player

  Round { before, swap: game.in_order(swap) }
}

pub fn Round.grade(self) -> Grade {
  if is_winning(@before, @swap) { return :winning }
  if is_losing(@before, @swap) { :losing } else { :open }
}

// Returns none if no allowed swap had a better grade. It looks only for grades that would be
// better, since ruling out a loss takes far longer than ruling out a win.
pub fn Round.slip(self) -> Slip? {
  own = @grade()
  if own == :winning { return none }
  allowed = @before.legal_swaps()
  winning = allowed.filter(swap => is_winning(@before, swap))
  if not winning.is_empty() { return Slip { grade: :winning, swaps: winning } }

  if own == :open { return none }
  open = allowed.filter(swap => not is_losing(@before, swap))
  if open.is_empty() { none } else { Slip { grade: :open, swaps: open } }
}

// Returns the number of the last round that has a slip. The first is round 1.
pub fn last_slip(rounds: [Round]) -> Int? {
  (try rounds.find_last_where(round => round.slip() is not none)) + 1
}

fn is_winning(duel: Game, swap: Swap) -> Bool {
  proved require is_allowed(duel, swap)

  can_force_win(duel.after(swap), :player, chef_depth - 1)
}

fn is_losing(duel: Game, swap: Swap) -> Bool {
  proved require is_allowed(duel, swap)

  can_force_win(duel.after(swap), :rival, chef_depth - 1)
}
