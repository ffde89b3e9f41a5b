// The rules of the duel. Both waiters move through Game.play, and nothing else changes a table.
import ./vocabulary { Word }

pub const plate_count = 6
pub const word_count = 2 * plate_count
pub const dishes_to_win = 2
pub const max_rounds = 20

pub type Plate = Int where 0 <= it < plate_count
pub type Place = Int where 0 <= it < word_count

// Plate n has the words at places 2n and 2n + 1. The diners' orders are laid out the same way.
pub type Menu = [Word; word_count]

pub type Waiter = player | rival
pub type Outcome = won(Waiter) | drawn
pub data Swap { first: Place, second: Place }

pub type Refusal =
  | duel_over
  | already_served(Place)
  | same_opening
  | not_a_word(Word)
  | repeats_table

// A captured dish stays in `menu`, out of play, so that every table has the same twelve places.
pub type Game {
  pub readonly orders: Menu,
  pub readonly menu: Menu,
  pub readonly earlier: List<Menu>,
}

// Returns none unless every word is listed.
pub fn Game.start(orders: Menu, menu: Menu) -> Game? {
  if not menu.all(word => word.is_listed()) { return none }
  Game { orders, menu, earlier: [] }
}

// Returns the waiter whose diner is waiting for this plate. Until then, it's on the other's tray.
pub fn server_of(plate: Plate) -> Waiter {
  if plate < plate_count / 2 { :player } else { :rival }
}

pub fn swapped(menu: Menu, swap: Swap) -> Menu {
  var next = menu
  next[swap.first] = menu[swap.first].with_opening_of(menu[swap.second])
  next[swap.second] = menu[swap.second].with_opening_of(menu[swap.first])
  next
}

// Every pair of places once, whether or not the rules allow that swap.
pub const all_swaps = pairs_of_places()

fn pairs_of_places() -> List<Swap> {
  var swaps = List<Swap>()
  for first in 0..word_count {
    for second in first + 1..word_count { swaps.push(Swap { first, second }) }
  }

  swaps
}

pub fn Game.to_move(self) -> Waiter {
  if @earlier.size % 2 == 0 { :player } else { :rival }
}

pub fn Game.is_right(self, place: Place) -> Bool { @menu[place] == @orders[place] }

pub fn Game.is_served(self, plate: Plate) -> Bool {
  @is_right(2 * plate) and @is_right(2 * plate + 1)
}

pub fn Game.score(self, waiter: Waiter) -> Int {
  var served = 0
  for plate in 0..plate_count {
    if server_of(plate) == waiter and @is_served(plate) { served += 1 }
  }

  served
}

pub fn Game.has_enough_served(self) -> Bool {
  @score(:player) >= dishes_to_win or @score(:rival) >= dishes_to_win
}

pub fn Game.is_closing_time(self) -> Bool { @earlier.size >= 2 * max_rounds }

// Returns why this swap isn't allowed, or none if it is. It doesn't matter whose turn it is.
pub fn Game.refusal(self, swap: Swap) -> Refusal? {
  if @has_enough_served() or @is_closing_time() { return :duel_over }
  if @is_served(swap.first / 2) { return :already_served(swap.first) }
  if @is_served(swap.second / 2) { return :already_served(swap.second) }
  if @menu[swap.first].opening == @menu[swap.second].opening { return :same_opening }

  next = swapped(@menu, swap)
  if not next[swap.first].is_listed() { return :not_a_word(next[swap.first]) }
  if not next[swap.second].is_listed() { return :not_a_word(next[swap.second]) }
  if @earlier.has(next) { return :repeats_table }
  none
}

pub fn Game.play(edit self, swap: Swap) {
  if @refusal(swap) is some(reason) { fail reason }
  next = swapped(@menu, swap)
  @earlier.push(@menu)
  @menu = next
}

// Returns the duel as it would be after a swap that's known to be allowed.
pub fn Game.after(self, swap: Swap) -> Game {
  var next = copy self
  next.play(swap) catch _ { panic("the swap isn't allowed") }
  next
}

pub fn Game.legal_swaps(self) -> List<Swap> { all_swaps.filter(swap => @refusal(swap) is none) }

// Returns none while there's still a swap to make.
pub fn Game.outcome(self) -> Outcome? {
  if all_swaps.any(swap => @refusal(swap) is none) { return none }
  lead = @score(:player) - @score(:rival)
  if lead > 0 { :won(:player) } else if lead < 0 { :won(:rival) } else { :drawn }
}
