// Gaston's decisions: which swap he makes, and whether he agrees to a draw.
import ./best_play
import ./forced_win { finds_forced_win }
import ./game { Game, Swap, is_allowed }
import ./search

pub table Level | depth: search.Depth {
  trainee       | 1
  waiter        | 3
  maitre        | 5
}

// With a poker face, he doesn't mutter the rest of the chain behind each swap.
pub data Rival { level: Level, has_poker_face: Bool = false }

pub type DrawAnswer = accepts | plays_on | needs_equal_scores

// Returns his next swap, and then those that he expects to follow. It's empty if the duel is over.
pub fn Rival.chain_in_mind(self, duel: Game) -> List<Swap> { search.best_chain(duel, @level.depth) }

// Whichever swap the player makes, the rival can force a win within his depth after it.
pub spec fn sees_win(rival: Rival, duel: Game) -> Bool {
  every swap: Swap {
    if is_allowed(duel, swap) {
      best_play.can_force_win(duel.after(swap), :rival, rival.level.depth)
    }
  }
}

pub spec fn is_willing_to_draw(rival: Rival, duel: Game) -> Bool {
  best_play.lead(duel, :player) == 0 and not duel.earlier.is_empty() and not sees_win(rival, duel)
}

pub fn Rival.answer_draw_offer(self, duel: Game) -> DrawAnswer {
  proved require duel.to_move() == :player and not game.is_over(duel)
  claim (result == :accepts) == is_willing_to_draw(self, duel)
  claim (result == :needs_equal_scores) == (best_play.lead(duel, :player) != 0)

  // Whoever has captured more has to win the duel.
  if not duel.is_tied() { return :needs_equal_scores }

  is_first_round = duel.earlier.is_empty()
  if is_first_round { return :plays_on }

  // His look ahead begins after the player's swap.
  if finds_forced_win(duel, :rival, 1 + @level.depth) { :plays_on } else { :accepts }
}
