// Everything that's said about a duel. Whatever is public here is whole lines.
import printf
import unicode
import ./game {
  Game, Menu, Outcome, Plate, Refusal, Swap, Waiter, is_allowed, plate_count, server_of,
}
import ./review { Round }
import ./rival { Level }
import ./vocabulary

// ---- Greetings, prompts and help ----

const rules = """
  Swap the opening sounds of any two words: "cot hake" makes "hot cake". Both
  results must be in the vocabulary, and no earlier table may come back.
  Make one of Gaston's dishes match your diner's order, and you capture it. He
  is after yours, and gets a dish even if it's your swap that completes it.
  The first to serve {game.dishes_to_win} wins, or whoever leads when swaps or rounds run out.
  """

const commands = """
    WORD WORD    swap the openings of two words on the table
    swaps        list every swap that's allowed now
    hint         ask the chef for a good chain of swaps
    rhymes WORD  list the vocabulary's words with that ending
    review       go over your swaps with the chef
    retry N      after a duel, play again from round N
    draw         offer Gaston a draw
    table        show the table again
    help         show the rules and these commands
    quit         leave
  """

pub const swap_prompt = "Your swap? (two words, or help)\n"
const ending_prompt = "What now? (review, retry, or quit)\n"

pub const farewell = "You hang up your apron. Nood gight!\n"

pub fn title(table_number: Int, level: Level) -> Text {
  "THE SPOONERISM WAITERS: table {table_number}, against Gaston the {level.name}\n\n"
}

pub fn greeting(duel: Game) -> Text { "{help()}\n{status(duel)}" }

pub fn help() -> Text { "{rules}\n{commands}\n" }

pub fn unknown_line() -> Text {
  "Type two words from the table, or one of these:\n{commands}\n"
}

pub fn prompt(duel: Game) -> Str {
  if duel.outcome() is none { swap_prompt } else { ending_prompt }
}

// ---- The table ----

// Shows the table during a duel, and the ending after it.
pub fn status(duel: Game) -> Text {
  if duel.outcome() is some(outcome) { ending(duel, outcome) } else { trays(duel) }
}

table name_of(waiter: Waiter) -> Str {
  :player => "you"
  :rival  => "Gaston"
}

fn dish(menu: Menu, plate: Plate) -> Text {
  proved require every word in menu { word.is_listed() }

  "{menu[2 * plate].spelling()} {menu[2 * plate + 1].spelling()}"
}

fn dish_sounds(menu: Menu, plate: Plate) -> Text {
  proved require every word in menu { word.is_listed() }

  "({menu[2 * plate].sounds()} {menu[2 * plate + 1].sounds()})"
}

fn plates_in_play(duel: Game) -> List<Plate> {
  var plates = List<Plate>()
  for plate in 0..plate_count {
    if not duel.is_served(plate) { plates.push(plate) }
  }

  plates
}

fn captured_by(duel: Game, swap: Swap) -> List<Plate> {
  proved require is_allowed(duel, swap)

  next = duel.after(swap)
  plates_in_play(duel).filter(plate => next.is_served(plate))
}

fn score(duel: Game) -> Text { "you {duel.score(:player)}, Gaston {duel.score(:rival)}" }

// Shows each dish that's in play beside the order that it could become.
fn trays(duel: Game) -> Text {
  var rows = List<List<Text>>()
  rows.push(["GASTON'S DISHES", "", "", "YOUR DINERS WANT", ""])
  rows.extend(tray_rows(duel, :player))
  rows.push(["YOUR DISHES", "", "", "HIS DINERS WANT", ""])
  rows.extend(tray_rows(duel, :rival))
  round = duel.earlier.size / 2 + 1
  "Round {round} of {game.max_rounds}. Served: {score(duel)}.\n{unicode.format_table(rows, [])}"
}

fn tray_rows(duel: Game, server: Waiter) -> List<List<Text>> {
  plates_in_play(duel).filter(plate => server_of(plate) == server).map(plate => [
    "  {dish(duel.menu, plate)}",
    dish_sounds(duel.menu, plate),
    "->",
    dish(duel.orders, plate),
    dish_sounds(duel.orders, plate),
  ])
}

fn ending(duel: Game, outcome: Outcome) -> Text {
  why = if duel.is_draw_agreed {
    "You agree to stop"
  } else if duel.has_enough_served() {
    "Service is over"
  } else if duel.is_closing_time() {
    "The kitchen is closing"
  } else {
    "No swap is left"
  }

  verdict = match outcome {
    :won(:player) => "You win! Gaston hangs up his apron. \"A blushing crow,\" he mutters."
    :won(:rival) => "Gaston wins. \"Let me sew you to your sheet,\" he purrs."
    :drawn => "It's a draw. You hake shands, and split the tips."
  }

  "{why}. Served: {score(duel)}.\n{verdict}\n"
}

// ---- Swaps and chains ----

// These functions take the duel as it is before the swap.

// Such as "cot hake".
fn words_of(duel: Game, swap: Swap) -> Text {
  proved require is_allowed(duel, swap)

  "{duel.menu[swap.first].spelling()} {duel.menu[swap.second].spelling()}"
}

// Such as "cot hake -> hot cake".
fn spoonerism(duel: Game, swap: Swap) -> Text {
  proved require is_allowed(duel, swap)

  next = duel.after(swap)
  before = words_of(duel, swap)
  "{before} -> {next.menu[swap.first].spelling()} {next.menu[swap.second].spelling()}"
}

fn menu_after(duel: Game, swap: Swap) -> Text {
  proved require is_allowed(duel, swap)

  next = duel.after(swap)
  plates_in_play(duel).map(plate => dish(next.menu, plate)).join(", ")
}

// Tells of a swap that's being made, the menu that it leaves, and any captures.
pub fn move(duel: Game, swap: Swap) -> Text {
  proved require is_allowed(duel, swap)

  mover = duel.to_move()
  who = if mover == :player { "You swap" } else { "Gaston swaps" }
  var text = "{who} {spoonerism(duel, swap)}.\n  Menu: {menu_after(duel, swap)}\n"
  captured = captured_by(duel, swap)
  for plate in captured {
    text.add("  {capture(mover, server_of(plate))} the {dish(duel.orders, plate)}!\n")
  }

  if captured.is_empty() and mover == :rival { text.add("  {grumble(duel, swap)}\n") }
  text
}

table capture(mover: Waiter, server: Waiter) -> Str {
  :player | :player => "You capture and serve"
  :rival  | :rival  => "Gaston captures and serves"
  :player | :rival  => "A gift! Gaston smirks, and serves"
  :rival  | :player => "A gift! Gaston winces as you serve"
}

const grumbles: List<Text> = [
  "A diner peers at the DISH and asks for the manager.",
  "\"Is the DISH fresh?\" whispers someone at the back.",
  "The chef denies ever having cooked the DISH.",
  "A critic gives the DISH two stars, out of fear.",
  "The sommelier has nothing that goes with DISH.",
  "The cat sniffs the DISH and leaves.",
  "\"DISH! Just like Mother used to make,\" sobs a regular.",
  "The health inspector writes down \"DISH\" and underlines it.",
  "Somebody chalks up DISH as the special of the day.",
]

fn grumble(duel: Game, swap: Swap) -> Text {
  proved require is_allowed(duel, swap)

  remark = grumbles[duel.earlier.size / 2 % grumbles.size]
  remark.replace("DISH", dish(duel.after(swap).menu, swap.second / 2))
}

pub fn mutter(duel: Game, swaps: [Swap]) -> Text {
  proved require game.is_allowed_chain(duel, swaps)

  "He mutters the chain he has in mind:\n{chain(duel, swaps)}"
}

pub fn hint(duel: Game, swaps: [Swap]) -> Text {
  proved require game.is_allowed_chain(duel, swaps)

  "The chef whispers a chain:\n{chain(duel, swaps)}"
}

// Lists a chain of swaps that hasn't been played, with the menu after each.
fn chain(duel: Game, swaps: [Swap]) -> Text {
  proved require game.is_allowed_chain(duel, swaps)

  var imagined = copy duel, text = ""
  for at, swap in swaps {
    invariant game.is_allowed_chain(imagined, swaps[at..])

    text.add("  {name_of(imagined.to_move())}: {annotated(imagined, swap)}\n")
    text.add("    {menu_after(imagined, swap)}\n")
    imagined = imagined.after(swap)
  }

  text
}

// Such as "cot hake -> hot cake (hot cake for you)".
fn annotated(duel: Game, swap: Swap) -> Text {
  proved require is_allowed(duel, swap)

  captures = captured_by(duel, swap)
    .map(plate => " ({dish(duel.orders, plate)} for {name_of(server_of(plate))})")
  "{spoonerism(duel, swap)}{captures.join("")}"
}

pub fn legal_swaps(duel: Game) -> Text {
  duel.legal_swaps().map(swap => "  {annotated(duel, swap)}\n").join("")
}

// ---- Refusals ----

pub fn refusal(duel: Game, reason: Refusal) -> Text {
  match reason {
    :duel_over => "The duel is over.\n"
    :already_served(place) => "The {dish(duel.menu, place / 2)} has been served, and is gone.\n"
    :same_opening => "Those open with the same sound, so the table wouldn't change.\n"
    :not_a_word(taker, giver) => "\"{duel.menu[taker].spelling()}\" can't take the opening of "
      + "\"{duel.menu[giver].spelling()}\": the result isn't in the vocabulary.\n"
    :repeats_table => "That would repeat an earlier table.\n"
  }
}

pub fn not_on_table(typed: Str) -> Text { "There's no {quoted(typed)} on the table.\n" }

fn quoted(typed: Str) -> Text { "\"{printf.replace_control_chars(typed)}\"" }

pub const draw_declined = "Gaston shakes his head. Play on.\n"
pub const draw_needs_equal_scores = "Gaston shakes his head. A draw needs equal scores. Play on.\n"
pub const retry_too_early = "Finish this duel first.\n"

pub fn no_such_round(round_count: Int) -> Text { "Pick a round from 1 to {round_count}.\n" }

// ---- Reviews, retries and rhymes ----

// Grades the player's swap in each round, and names the better ones under each slip.
pub fn review(rounds: [Round]) -> Text {
  if rounds.is_empty() { return "You haven't swapped yet.\n" }
  var text = "The chef goes over your swaps:\n"
  for at, round in rounds {
    text.add("  {at + 1}. {words_of(round.before, round.swap)}: {round.grade().name}\n")
    if round.slip() is some(slip) {
      better = slip.swaps.map(swap => words_of(round.before, swap)).join(", ")
      text.add("    A slip! Better ({slip.grade.name}): {better}\n")
    }
  }

  text
}

pub fn retry(round_number: Int, duel: Game) -> Text {
  "Back to round {round_number}.\n{status(duel)}"
}

const rhymes_per_line = 3

// Lists the words that share this one's ending, with their sounds.
pub fn rhymes(spelling: Str) -> Text {
  word = vocabulary.find(spelling)
    else return "{quoted(spelling)} isn't in the vocabulary, or is spelled another way there.\n"
  cells = vocabulary.all_words()
    .filter(other => other.ending == word.ending)
    .map(other => "{other.spelling()} ({other.sounds()})")
  unicode.format_table(cells.chunks(rhymes_per_line).map(row => copy row), [])
}
