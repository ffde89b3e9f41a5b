// Helpers that let tests set a table and play on it in words.
import ./game { Game, Menu, Swap, Waiter, word_count }
import ./vocabulary { Word }

pub fn word(spelling: Str) -> Word {
  vocabulary.find(spelling) else panic("not in the vocabulary")
}

pub fn menu_of(dishes: Str) -> Menu {
  words = dishes.replace(",", "").words().map(spelling => word(spelling))
  expect words.size == word_count
  var menu = [words[0]; word_count]
  for place, each_word in words { menu[place] = each_word }
  menu
}

pub fn dishes_of(menu: Menu) -> Text {
  menu.chunks(2).map(dish => "{dish[0].spelling()} {dish[1].spelling()}").join(", ")
}

// The first three are the player's to serve, and the rest are the rival's.
pub const sample_orders = "hot cake, cold pie, red bean, fried rice, sweet ham, pink duck"

pub fn table_of(dishes: Str) -> Game {
  Game.start(menu_of(sample_orders), menu_of(dishes)) else panic("not a fair table")
}

// No dish matches its order, and several are one swap away.
pub fn sample_table() -> Game {
  table_of("cot hake, bold pie, red keen, ride dice, sweet ram, pink buck")
}

// Every list of swaps in the tests is written as "cot hake, pie ride", on any number of lines.
pub fn split_swaps(swaps: Str) -> List<Text> {
  swaps.split(',').map(swap => "{swap.trim()}").filter(swap => not swap.is_empty())
}

pub fn swap_of(duel: Game, words: Str) -> Swap {
  [first, second] = words.words().list() else panic("not two words")
  Swap {
    first: duel.menu.find(word(first)) else panic("not on the table"),
    second: duel.menu.find(word(second)) else panic("not on the table"),
  }
}

// Makes the swap, or fails with the reason that it's refused.
pub fn play_swap(edit duel: Game, swap: Swap) {
  if duel.refusal(swap) is some(reason) { fail reason }
  duel = duel.after(swap)
}

// The two waiters make these swaps in turn.
pub fn play(edit duel: Game, swaps: Str) {
  for words in split_swaps(swaps) { play_swap(edit duel, swap_of(duel, words)) }
}

// Returns an allowed swap that leaves both waiters with no dish.
pub fn quiet_swap(duel: Game) -> Swap {
  quiet = duel.legal_swaps().first_where(swap => {
    next = duel.after(swap)
    next.score(:player) + next.score(:rival) == 0
  })

  quiet else panic("no quiet swap")
}

// Returns the sample table after this many quiet swaps.
pub fn quiet_duel(swap_count: Int) -> Game {
  var duel = sample_table()
  for _ in 0..swap_count { play_swap(edit duel, quiet_swap(duel)) }
  duel
}

// Lets a generated byte choose one of the items.
pub fn picked<T: Copy>(items: [T], pick: u8) -> T { items[Int(pick) % items.size] }

// Whether this waiter can be sure to have won after at most `swaps` more. It tries every chain,
// and must share no code with `finds_forced_win`, which it checks.
pub fn plain_can_force_win(duel: Game, waiter: Waiter, swaps: Int) -> Bool {
  if duel.outcome() is some(outcome) { return outcome == :won(waiter) }
  if swaps == 0 { return false }
  if duel.to_move() == waiter {
    duel.legal_swaps().any(swap => plain_can_force_win(duel.after(swap), waiter, swaps - 1))
  } else {
    duel.legal_swaps().all(swap => plain_can_force_win(duel.after(swap), waiter, swaps - 1))
  }
}
