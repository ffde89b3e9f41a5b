// One sitting at the table, which takes the turns and keeps the rounds for a review or a retry.
// command.stet reads each line, rival.stet decides for Gaston, and narration.stet words the answer.
import ./best_play
import ./command { parse, place_of }
import ./game { Game, Swap, is_allowed }
import ./narration
import ./review { Round }
import ./rival { Level, Rival, is_willing_to_draw, sees_win }
import ./search

pub type Session {
  duel: Game,
  rival: Rival,
  rounds: List<Round> = [],
  is_retry: Bool = false,
  pub readonly has_quit: Bool = false,
}
  // Whenever the player is asked for a swap, it's their turn.
  claim @duel.to_move() == :player or game.is_over(@duel)
  // There's a round for each swap of the player's in this duel, in order.
  claim @rounds.size == (@duel.earlier.size + 1) / 2
  claim every at, round in @rounds { round.before.earlier.size == 2 * at }
  claim every round in @rounds { game.has_same_sounds(round.before.menu, @duel.menu) }

pub fn Session.new(take duel: Game, rival: Rival) -> Session {
  proved require duel.earlier.is_empty()

  Session { duel, rival }
}

fn Session.is_duel_over(self) -> Bool {
  claim result == game.is_over(@duel)

  @duel.outcome() is not none
}

pub fn Session.greeting(self) -> Text { narration.greeting(@duel) + narration.prompt(@duel) }

pub fn Session.respond(edit self, line: Str) -> Text {
  // The main claim: a line does one of four things to the duel.
  claim if named_swap(old @duel, line) is some(swap) and is_allowed(old @duel, swap) {
    // It makes the swap that it names and then one reply, and the round is kept.
    is_round(old @duel, swap, @rival, @duel)
      and @rounds == old @rounds + [Round.new(old @duel, swap)]
      and @is_retry == old @is_retry
  } else if retried_round(old self, line) is some(number) {
    // It goes back to a round just as that was kept, and forgets the later ones.
    @duel == (old @rounds)[number - 1].before
      and @rounds == (old @rounds)[..number - 1]
      and @is_retry
  } else if is_accepted_offer(old self, line) {
    // It ends the duel as it stands.
    game.is_agreed_draw(old @duel, @duel) and @rounds == old @rounds and @is_retry == old @is_retry
  } else {
    // It changes nothing.
    @duel == old @duel and @rounds == old @rounds and @is_retry == old @is_retry
  }

  // These four say more than the main claim. Every line is answered, the rival stays as he is, only
  // `quit` ends the sitting, and a declined offer is blamed on the score just when scores differ.
  claim terminates
  claim @rival == old @rival
  claim @has_quit == (old @has_quit or parse(line) is :quit)
  claim if parse(line) is :offer_draw and not game.is_over(@duel) {
    result
      == if best_play.lead(old @duel, :player) == 0 {
        "Gaston shakes his head. Play on.\n" + narration.swap_prompt
      } else {
        "Gaston shakes his head. A draw needs equal scores. Play on.\n" + narration.swap_prompt
      }
  }

  // These three follow from the main claim, and name harms that no change to it may let in. No line
  // brings a new sound to the table, no agreement outlives a retry, and no line talks the rival out
  // of a win that he sees.
  claim game.has_same_sounds((old @duel).menu, @duel.menu)
  claim if retried_round(old self, line) is not none { not @duel.is_draw_agreed }
  claim if @duel.is_draw_agreed and not (old @duel).is_draw_agreed {
    parse(line) is :offer_draw and not sees_win(@rival, old @duel)
  }

  answer = match parse(line) {
    :swap(_, _) | :list_swaps | :hint | :offer_draw if @is_duel_over() =>
      narration.refusal(@duel, :duel_over)
    :swap(first, second) => @play_round(first, second)
    :list_swaps => narration.legal_swaps(@duel)
    :hint => narration.hint(@duel, @hinted_chain())
    :rhymes(spelling) => narration.rhymes(spelling)
    :review => narration.review(@rounds)
    :retry(typed) => @retry(typed)
    :offer_draw => @offer_draw()
    :show_table => narration.status(@duel)
    :help => narration.help()
    :quit => return @quit()
    :unknown => narration.unknown_line()
  }

  answer + narration.prompt(@duel)
}

pub fn Session.quit(edit self) -> Text {
  @has_quit = true
  narration.farewell
}

// Makes the player's swap and then the rival's, or says why the player's can't be made.
fn Session.play_round(edit self, first: Str, second: Str) -> Text {
  swap = Swap {
    first: place_of(@duel, first) else return narration.not_on_table(first),
    second: place_of(@duel, second) else return narration.not_on_table(second),
  }

  if @duel.refusal(swap) is some(reason) { return narration.refusal(@duel, reason) }
  @rounds.push(Round.new(@duel, swap))
  own_move = swap_and_narrate(edit @duel, swap)
  rival_move = let_rival_move(edit @duel, @rival)
  "\n{own_move}{rival_move}\n{narration.status(@duel)}"
}

// Says nothing if the player's swap has ended the duel.
fn let_rival_move(edit duel: Game, rival: Rival) -> Text {
  chain = rival.chain_in_mind(duel)
  swap = chain.first() else return ""
  var text = swap_and_narrate(edit duel, swap)
  if chain.size > 1 and not rival.has_poker_face { text.add(narration.mutter(duel, chain[1..])) }

  text
}

fn swap_and_narrate(edit duel: Game, swap: Swap) -> Text {
  proved require is_allowed(duel, swap)

  text = narration.move(duel, swap)
  duel = duel.after(swap)
  text
}

// Ends the duel if the rival accepts.
fn Session.offer_draw(edit self) -> Text {
  proved require not game.is_over(@duel)

  match @rival.answer_draw_offer(@duel) {
    :needs_equal_scores => narration.draw_needs_equal_scores
    :plays_on => narration.draw_declined
    :accepts => {
      @duel.agree_to_draw()
      narration.status(@duel)
    }
  }
}

// In the first duel the chef sees as far as the middle level does, so hints alone won't often beat
// the top one. In a retry he has to see every win that a review can show.
fn Session.hinted_chain(self) -> List<Swap> {
  claim best_play.is_best_chain(@duel, result, if @is_retry { 6 } else { 3 })

  search.best_chain(@duel, if @is_retry { review.chef_depth } else { Level.waiter.depth })
}

// Starts a new duel from a round of the one that has ended, or says why it can't.
fn Session.retry(edit self, typed: Text?) -> Text {
  if not @is_duel_over() { return narration.retry_too_early }
  number = chosen_round(@rounds, typed) else return narration.no_such_round(@rounds.size)
  @duel = @rounds[number - 1].before
  @rounds.truncate(number - 1)
  @is_retry = true
  narration.retry(number, @duel)
}

// Returns the number of the round that a retry asks for, or none if there's no such round.
fn chosen_round(rounds: [Round], typed: Text?) -> Int? {
  claim if result is some(number) { 1 <= number <= rounds.size }

  // With no N, it's the last slip, or the first round if there's none.
  claim if typed is none and not rounds.is_empty() {
    result is some(number)
      and (number == 1 or review.is_slip(rounds[number - 1]))
      and every later in number..rounds.size { not review.is_slip(rounds[later]) }
  }

  number = match typed {
    some(digits) => try digits.parse_digits(10)
    none => review.last_slip(rounds) else 1
  }

  if 1 <= number <= rounds.size { number } else { none }
}

// ---- The terms that `respond`'s claims use ----

// Returns the swap that a line asks for, if it names two words that are on the table.
spec fn named_swap(duel: Game, line: Str) -> Swap? {
  :swap(first, second) = parse(line) else return none
  Swap { first: try place_of(duel, first), second: try place_of(duel, second) }
}

// A round is the player's swap and then, unless that ends the duel, one reply that's as good as any
// that the rival can see.
spec fn is_round(before: Game, swap: Swap, rival: Rival, after: Game) -> Bool {
  if not is_allowed(before, swap) { return false }
  halfway = before.after(swap)
  if game.is_over(halfway) { return after == halfway }
  any reply: Swap {
    best_play.is_best_swap(halfway, reply, rival.level.depth) and after == halfway.after(reply)
  }
}

// Returns the round that a line goes back to, if it's a retry that's accepted.
spec fn retried_round(sitting: Session, line: Str) -> Int? {
  :retry(typed) = parse(line) else return none
  if game.is_over(sitting.duel) { chosen_round(sitting.rounds, typed) } else { none }
}

spec fn is_accepted_offer(sitting: Session, line: Str) -> Bool {
  parse(line) is :offer_draw
    and not game.is_over(sitting.duel)
    and is_willing_to_draw(sitting.rival, sitting.duel)
}
