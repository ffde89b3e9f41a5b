import ./answers { agreed, cant_take, declined, ending_prompt, needs_equal_scores, swap_prompt }
import ./deal { deal }
import ./tables {
  dishes_of, picked, plain_can_force_win, play, play_swap, quiet_duel, quiet_swap, sample_table,
  split_swaps, swap_of, table_of,
}
import ./vocabulary

// Each picks a swap. There are enough for many duels, even if each lasts until closing time.
type Picks = List<u8> where it.size <= 200

fn sample() -> Session { Session.new(sample_table(), Rival { level: :waiter }) }

// Returns a sitting at the sample table, as if the waiters had made this duel's swaps in it.
fn sitting_at(duel: Game, rival: Rival) -> Session {
  var replayed = sample_table(), rounds = List<Round>()
  for next in (duel.earlier + [duel.menu])[1..] {
    swap = replayed.legal_swaps().first_where(swap => replayed.after(swap).menu == next)
      else panic("not a duel at the sample table")
    if replayed.to_move() == :player { rounds.push(Round.new(replayed, swap)) }
    play_swap(edit replayed, swap)
  }

  Session { duel, rival, rounds }
}

fn sitting_after(table_number: Int, rival: Rival, swaps: Str) -> Session {
  var sitting = Session.new(deal(table_number), rival)
  for line in split_swaps(swaps) { _ = sitting.respond(line) }
  sitting
}

fn lost_sitting() -> Session {
  sitting_after(29, Rival { level: :waiter }, "lazed bride, saw rack, sack snail")
}

fn line_for(duel: Game, swap: Swap) -> Text {
  "{duel.menu[swap.first].spelling()} {duel.menu[swap.second].spelling()}"
}

fn picked_line(duel: Game, pick: u8) -> Text { line_for(duel, picked(duel.legal_swaps(), pick)) }

// Returns the duel after the player has typed this line, and the rival has replied.
fn after_round(dishes: Str, line: Str, level: Level) -> Game {
  var sitting = Session.new(table_of(dishes), Rival { level })
  _ = sitting.respond(line)
  expect sitting.duel.earlier.size == 2
  sitting.duel
}

// Makes the swap in a line such as "You swap cot hake -> hot cake.", and checks the rest of that
// line and the menu that's printed below it.
fn follow(edit duel: Game, line: Str, menu_line: Str) {
  (before, some(after)) = line.cut_text(" -> ") else panic("not a swap")
  swap = swap_of(duel, before.words().list().last_items(2).join(" "))
  in_play = [0, 1, 2, 3, 4, 5].filter(plate => not duel.is_served(plate))
  play_swap(edit duel, swap)
  expect after.trim_suffix(".").cut_text(" (").0 == line_for(duel, swap)
  dishes = dishes_of(duel.menu)
  expect menu_line.trim().trim_prefix("Menu: ")
    == in_play.map(plate => dishes.split_text(", ").list()[plate]).join(", ")
}

// Returns what the player is told about a swap, if it's refused for a result that isn't a word.
fn no_word_refusal(duel: Game, swap: Swap) -> Text? {
  if duel.is_served(swap.first / 2) or duel.is_served(swap.second / 2) { return none }
  (a, b) = (duel.menu[swap.first], duel.menu[swap.second])
  (named, other) = try [(a, b), (b, a)].first_where(((kept, lent)) => {
    not vocabulary.Word { opening: lent.opening, ending: kept.ending }.is_listed()
  })

  cant_take(named.spelling(), other.spelling())
}

// Offers a draw, and checks the answer by the words of the rules and a search of every chain.
fn check_offer(before: Session) {
  duel = before.duel
  (mine, his) = (duel.score(:player), duel.score(:rival))
  sees_win = duel.legal_swaps()
    .all(swap => plain_can_force_win(duel.after(swap), :rival, before.rival.level.depth))

  var sitting = copy before
  answer = sitting.respond("draw")
  if mine != his {
    expect answer == "{needs_equal_scores}\n{swap_prompt}" and sitting == before
  } else if before.rounds.is_empty() or sees_win {
    expect answer == "{declined}\n{swap_prompt}" and sitting == before
  } else {
    expect answer == "{agreed(mine)}\n{ending_prompt}"
    expect sitting.rounds == before.rounds
  }
}

// ---- Taking turns ----

test "a swap may be typed in several ways, and the rival answers it" {
  var sitting = sample()
  answer = sitting.respond(each("cot hake", "  COT,Hake ", "swap cot\thake"))
  expect answer.starts_with("\nYou swap cot hake -> hot cake.\n")
  expect answer.contains("\nGaston swaps ")
  expect sitting.duel.earlier.size == 2
}

test "the rival prints a menu for each swap in his chain" {
  level = each(Level.all)
  var sitting = Session.new(deal(1), Rival { level })
  lines = sitting.respond(line_for(sitting.duel, sitting.duel.legal_swaps()[0])).lines()
  expect lines.count(line => line.count(", ") >= 4) == 1 + level.depth
}

test "the swaps and menus that are printed are those that are played" (
  table_number: u16,
  picks: [u8],
) {
  var sitting = Session.new(deal(table_number), Rival { level: :waiter })
  var followed = deal(table_number)
  for pick in picks {
    if sitting.is_duel_over() { return }
    lines = sitting.respond(picked_line(followed, pick)).lines()
    for at, line in lines {
      if line.starts_with(
        if followed.to_move() == :player { "You swap " } else { "Gaston swaps " }
      ) {
        follow(edit followed, line, lines[at + 1])
      }
    }

    expect followed == sitting.duel

    // The chain that he mutters can be played from here.
    var imagined = copy followed
    for at, line in lines {
      if line.starts_with("  you: ") or line.starts_with("  Gaston: ") {
        expect line.starts_with("  you: ") == (imagined.to_move() == :player)
        follow(edit imagined, line, lines[at + 1])
      }
    }
  }
}

test "any line gets whole lines back, and leaves it the player's turn" (lines: List<Text>) {
  var sitting = sample()
  for line in lines {
    expect sitting.respond(line).ends_with("\n")
    if sitting.has_quit or sitting.is_duel_over() { return }
    expect sitting.duel.to_move() == :player
  }
}

// ---- How far each level sees ----

test "the waiter sees a win that the trainee misses" {
  dishes = "bot hake, cold fry, head dean, pied rice, sweet cam, pink ruck"
  expect plain_can_force_win(after_round(dishes, "bot pied", :waiter), :rival, 2)
  expect not plain_can_force_win(after_round(dishes, "bot pied", :trainee), :rival, 4)
}

test "the maitre sees a win that the waiter misses" {
  dishes = "bot cake, hold pie, head dean, fried rice, sweet cam, rink puck"
  expect plain_can_force_win(after_round(dishes, "bot hold", :maitre), :rival, 4)
  expect not plain_can_force_win(after_round(dishes, "bot hold", :waiter), :rival, 4)
}

test "the maitre sees a loss that the waiter walks into" {
  dishes = "rot cake, bold high, head keen, fried dice, peat swam, rink puck"
  expect plain_can_force_win(after_round(dishes, "rot head", :waiter), :player, 3)
  expect not plain_can_force_win(after_round(dishes, "rot head", :maitre), :player, 4)
}

// The trainee's swap looks the most promising, so it's the first that the maitre tries.
test "the maitre takes the sooner of two wins" {
  dishes = "pot hake, cold fry, bed dean, hide rice, sweet cam, rink puck"
  slower = after_round(dishes, "pot cold", :trainee)
  expect plain_can_force_win(slower, :rival, 4) and not plain_can_force_win(slower, :rival, 2)
  expect plain_can_force_win(after_round(dishes, "pot cold", :maitre), :rival, 2)
}

test "the maitre puts off a loss that he can't avoid" {
  dishes = "rot cake, hold high, red bean, fried dice, sweet cam, pink puck"
  expect plain_can_force_win(after_round(dishes, "rot pink", :trainee), :player, 1)
  later = after_round(dishes, "rot pink", :maitre)
  expect plain_can_force_win(later, :player, 3) and not plain_can_force_win(later, :player, 2)
}

// ---- Refused swaps ----

test "a refused swap is explained, and costs no turn" {
  (line, reason) = each(
    ("hake buck", cant_take("buck", "hake")),
    ("cot keen", "Those open with the same sound, so the table wouldn't change."),
    ("cot cot", "Those open with the same sound, so the table wouldn't change."),
    ("cot soup", "There's no \"soup\" on the table."),
    ("\u{1b}c cot", "There's no \"\u{fffd}c\" on the table."),
  )
  var sitting = sample()
  expect sitting.respond(line) == "{reason}\n{swap_prompt}"
  expect sitting.duel == sample_table()
}

test "any swap that makes no word is refused by naming its two words" (
  table_number: Int,
  picks: [u8],
) {
  var sitting = Session.new(deal(table_number), Rival { level: :trainee })
  for pick in picks + [0] {  // The first table is tried even if there are no picks.
    if sitting.is_duel_over() { return }
    before = copy sitting
    for first in 0..game.word_count {
      for second in 0..game.word_count {
        swap = Swap { first, second }
        expected = no_word_refusal(before.duel, swap) else continue
        expect sitting.respond(line_for(before.duel, swap)) == "{expected}\n{swap_prompt}"
        expect sitting == before
      }
    }

    _ = sitting.respond(picked_line(before.duel, pick))
  }
}

test "the rival's swap can't be undone" {
  var sitting = Session.new(deal(4), Rival { level: :waiter })
  expect sitting.respond("treat swilled").contains("Gaston swaps hazed brash -> braised hash.")
  before = copy sitting
  expect sitting.respond(each("braised hash", "hash braised"))
    == "That would repeat an earlier table.\n{swap_prompt}"
  expect sitting == before
}

test "an older table can't come back by a longer way round" {
  var duel = sample_table()
  play(edit duel, "hake red, pie ride, cot ram, rye pied")
  var sitting = sitting_at(duel, Rival { level: :waiter })
  expect sitting.respond("rot cam") == "That would repeat an earlier table.\n{swap_prompt}"
  expect sitting.duel == duel
}

// Each of these swaps would make two listed words.
test "a word of a captured dish can't be swapped, whichever waiter has it" {
  (line, dish) = each(
    ("hot pie", "hot cake"),
    ("bold cake", "hot cake"),
    ("ham ride", "sweet ham"),
    ("red ham", "sweet ham"),
  )
  duel = table_of("hot cake, bold pie, red keen, ride dice, sweet ham, pink buck")
  var sitting = Session.new(duel, Rival { level: :waiter })
  expect sitting.respond(line) == "The {dish} has been served, and is gone.\n{swap_prompt}"
  expect sitting.duel == duel
}

test "a captured dish, or the duel's end, is told before a result that isn't a word" {
  duel = table_of("hot cake, bold pie, red keen, ride dice, sweet ram, pink buck")
  var sitting = Session.new(duel, Rival { level: :waiter })
  expect sitting.respond(each("hot buck", "buck hot"))
    == "The hot cake has been served, and is gone.\n{swap_prompt}"

  _ = sitting.respond("bold keen")
  expect sitting.respond("sweet buck").starts_with("The duel is over.\n")
}

// ---- The end of a duel ----

test "a winning swap ends the duel, with no reply" {
  var sitting = sample()
  answer = sitting.respond("bold keen")
  expect answer.contains("\nService is over. Served: you 2, Gaston 0.\n")
  expect answer.contains("You win!") and not answer.contains("Gaston swaps")
  expect sitting.is_duel_over()
}

test "the kitchen closes after the rival's swap in round 20, and one dish then wins" {
  duel = quiet_duel(38)
  var sitting = sitting_at(duel, Rival { level: :maitre })
  expect sitting.respond("table").starts_with("Round 20 of 20.") and not sitting.is_duel_over()

  lines = sitting.respond(line_for(duel, quiet_swap(duel))).lines()
  expect lines.count(line => line.starts_with("Gaston swaps")) == 1
  expect lines.count(line => line.starts_with("  Gaston captures and serves")) == 1
  expect lines.last_items(3) == [
    "The kitchen is closing. Served: you 0, Gaston 1.",
    "Gaston wins. \"Let me sew you to your sheet,\" he purrs.",
    "What now? (review, retry, or quit)",
  ]
  expect sitting.is_duel_over()
}

test "no swap is made, listed or hinted once the duel is over" {
  var sitting = sample()
  _ = sitting.respond("bold keen")
  before = copy sitting
  expect sitting.respond(each("cot hake", "no such", "swap no such", "swaps", "hint", "draw"))
    == "The duel is over.\n{ending_prompt}"
  expect sitting == before
}

test "after a duel, other lines are answered as usual, with the other prompt" {
  line = each("help", "rhymes cot", "rhymes orange", "a b c")
  var during = sample(), ended = sample()
  _ = ended.respond("bold keen")
  expect ended.respond(line) == during.respond(line).replace(swap_prompt, ending_prompt)
  expect not ended.has_quit
}

// ---- Help and hints ----

test "asking for help of any kind costs no turn" {
  var sitting = sample()
  answer = sitting.respond(each("swaps", "hint", "rhymes cot", "table", "", "help", "a b c"))
  expect answer.ends_with(swap_prompt) and sitting == sample()
}

test "`help` shows the rules and the commands" {
  var sitting = sample()
  answer = sitting.respond("help")
  expect answer.contains("The first to serve 2 wins") and answer.contains("  rhymes WORD  ")
}

test "`rhymes` shows the vocabulary" {
  var sitting = sample()
  expect sitting.respond("rhymes noodle").lines()[..2]
    == ["doodle (d-oodle)     noodle (n-oodle)  poodle (p-oodle)", "strudel (str-oodle)"]
  expect sitting.respond("rhymes orange").starts_with("\"orange\" isn't in the vocabulary")
}

test "`swaps` lists just the pairs that are accepted, and marks the captures" {
  var sitting = sample()
  listed = sitting.respond("swaps")
  expect listed.contains("  hake ram -> rake ham (sweet ham for Gaston)\n")
  words = sitting.duel.menu.map(word => word.spelling())
  for at, first in words {
    for second in words[at + 1..] {
      var trial = sample()
      is_accepted = trial.respond("{first} {second}").contains("You swap")
      expect listed.contains("  {first} {second} -> ") == is_accepted
    }
  }
}

test "`hint` finds a win" {
  var sitting = sample()
  expect sitting.respond("hint").lines()[1]
    == "  you: bold keen -> cold bean (cold pie for you) (red bean for you)"
}

test "`hint` looks three swaps ahead at every level" {
  var sitting = Session.new(deal(4), Rival { level: each(Level.all) })
  expect sitting.respond("hint").lines().count(line => line.contains(" -> ")) == 3
}

test "`hint` looks six swaps ahead in a retry, even from round 1" {
  var sitting = lost_sitting()
  _ = sitting.respond("retry 1")
  expect sitting.respond("hint").lines().count(line => line.contains(" -> ")) == 6
}

// ---- Reviews ----

test "`review` has nothing to say until a swap is accepted" {
  var sitting = sample()
  _ = sitting.respond(each("table", "hake buck", "cot soup"))
  expect sitting.respond("review") == "You haven't swapped yet.\n{swap_prompt}"
}

test "`review` changes nothing" {
  var sitting = sitting_after(29, Rival { level: :waiter }, "lazed bride, saw rack")
  before = copy sitting
  expect sitting.respond("review").contains("A slip!") and sitting == before
}

// ---- Retries ----

test "a retry is refused while a duel is on, even a retried one" {
  var sitting = each(sample(), lost_sitting())
  _ = sitting.respond("retry 2")
  before = copy sitting
  expect sitting.respond(each("retry", "retry 1", "retry 9", "retry two"))
    == "Finish this duel first.\n{swap_prompt}"
  expect sitting == before
}

test "a retry needs digits alone, and a round in which I swapped" {
  typed = each("0", "4", "two", "-1", "+2", "2.0", "2nd", "1_", "٢", "99999999999999999999")
  var sitting = lost_sitting()
  expect sitting.respond("retry {typed}") == "Pick a round from 1 to 3.\n{ending_prompt}"
  expect sitting == lost_sitting()
}

test "a retry names its round, and shows the table as it was then" {
  var sitting = lost_sitting(), fresh = sitting_after(29, sitting.rival, "lazed bride")
  expect sitting.respond(each("retry 2", "RETRY", "retry 0000000000000000000000002"))
    == "Back to round 2.\n{fresh.respond("table")}"
}

test "apart from hints, a retry is a fresh sitting with the same swaps" (
  table_number: u16,
  picks: Picks,
) {
  rival = Rival { level: :trainee, has_poker_face: table_number % 2 == 0 }
  var sitting = Session.new(deal(table_number), rival), kept = List<Text>()
  for pick in picks {
    if sitting.is_duel_over() {
      kept.truncate(Int(pick) % kept.size)
      _ = sitting.respond("retry {kept.size + 1}")
      expect sitting
        == Session { ..sitting_after(table_number, rival, kept.join(",")), is_retry: true }
    } else {
      line = picked_line(sitting.duel, pick)
      var first_try = Session { ..sitting, is_retry: false }
      expect sitting.respond(line) == first_try.respond(line)
      kept.push(line)
    }
  }
}

// ---- Draws ----

test "a draw is declined in round 1, and that changes nothing" {
  var sitting = sample()
  expect sitting.respond("draw") == "{declined}\n{swap_prompt}" and sitting == sample()
}

test "a draw is declined while either waiter leads, though Gaston sees no win" {
  (swaps, score) = each(("pie ride, cot hake", (1, 0)), ("pie ride, hake ram", (0, 1)))
  var duel = sample_table()
  play(edit duel, swaps)
  expect (duel.score(:player), duel.score(:rival)) == score
  expect not plain_can_force_win(duel, :rival, 4)

  var sitting = sitting_at(duel, Rival { level: :waiter })
  before = copy sitting
  expect sitting.respond("draw") == "{needs_equal_scores}\n{swap_prompt}" and sitting == before
}

test "a draw is agreed even if I could have forced a win" {
  var sitting = sitting_after(4, Rival { level: :waiter }, "snout tail, slack blow, hash dosed")
  expect plain_can_force_win(sitting.duel, :player, 3)
  expect sitting.respond("draw").starts_with("You agree to stop.")
}

test "a retry forgets an agreed draw" {
  var sitting = sitting_after(46, Rival { level: :waiter }, "draw slake, starred chuffed")
  expect sitting.respond("draw").starts_with("You agree to stop.")
  expect sitting.respond("retry 2").starts_with("Back to round 2.\nRound 2 of 20.")
  expect sitting == Session { ..sitting_after(46, sitting.rival, "draw slake"), is_retry: true }
}

test "an offer in any round is answered as a plain search would" (table_number: u16, picks: Picks) {
  rival = Rival { level: each(Level.trainee, Level.waiter), has_poker_face: table_number % 2 == 0 }
  var sitting = Session.new(deal(table_number), rival)
  for pick in picks {
    if sitting.is_duel_over() { return }
    check_offer(sitting)
    _ = sitting.respond(picked_line(sitting.duel, pick))
  }
}

test "an offer is answered as a plain search would when closing time cuts Gaston's look short" {
  duel = quiet_duel(each(34, 36, 38))
  check_offer(sitting_at(duel, Rival { level: each(Level.all) }))
}

test "no line but an offer in a duel is told that a draw needs equal scores" (
  table_number: u16,
  picks: Picks,
) {
  others: List<Str> = ["swaps", "hint", "table", "help", "retry 1", "draw draw", "draw it now"]
  var sitting = Session.new(deal(table_number), Rival { level: :trainee })
  for pick in picks {
    line = if sitting.is_duel_over() { "draw" } else { picked_line(sitting.duel, pick) }
    expect not sitting.respond(line).contains("equal scores")
    expect not sitting.respond(picked(others, pick)).contains("equal scores")
  }
}
