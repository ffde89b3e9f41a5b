// The rules of the duel. Both waiters move through Game.after, and nothing else changes a table.
import ./vocabulary { Word }

pub const plate_count = 6
pub const word_count = 2 * plate_count
pub const dishes_to_win = 2
pub const max_rounds = 20

pub type Plate = Int where 0 <= it < plate_count
pub type Place = Int where 0 <= it < word_count

// Plate n has the words at places 2n and 2n + 1. The diners' orders are laid out the same way.
pub type Menu = [Word; word_count]

pub type Waiter = player | rival
pub type Outcome = won(Waiter) | drawn
pub data Swap { first: Place, second: Place }

pub type Refusal =
  | duel_over
  | already_served(Place)
  | same_opening
  | not_a_word(taker: Place, giver: Place)  // The taker's ending can't have the giver's opening.
  | repeats_table

// A captured dish stays in `menu`, out of play, so that every table has the same twelve places.
pub type Game {
  pub readonly orders: Menu,
  pub readonly menu: Menu,
  pub readonly earlier: List<Menu>,
  pub readonly is_draw_agreed: Bool = false,
}
  // Only listed words are ever on the table or in an order, whoever has been swapping.
  claim every place in 0..word_count { @menu[place].is_listed() }
  claim every place in 0..word_count { @orders[place].is_listed() }
  // No table comes twice.
  claim not @earlier.has(@menu)
  claim every i in 0..@earlier.size {
    every j in 0..i { @earlier[i] != @earlier[j] }
  }
  // No sound has been added or lost since any earlier table.
  claim every past in @earlier { has_same_sounds(past, @menu) }
  // The duel can't outlast twenty swaps each.
  claim @earlier.size <= 40
  // No agreement takes a win from the waiter who has captured more.
  claim if @is_draw_agreed { captures(self, :player) == captures(self, :rival) }

// Each ending is where it was, and each opening is there as many times as it was.
pub spec fn has_same_sounds(a: Menu, b: Menu) -> Bool {
  (every place in 0..word_count { a[place].ending == b[place].ending }) and every sound: u8 {
    a.count(word => word.opening == sound) == b.count(word => word.opening == sound)
  }
}

pub proof fn no_opening_is_new(before: Menu, after: Menu, place: Place) {
  require has_same_sounds(before, after)
  claim before.any(word => word.opening == after[place].opening)

  spec sound = after[place].opening
  count_range(after, word => word.opening == sound)
}

spec fn is_captured(duel: Game, plate: Plate) -> Bool {
  every place in 0..word_count {
    if place / 2 == plate { duel.menu[place] == duel.orders[place] }
  }
}

pub spec fn captures(duel: Game, waiter: Waiter) -> Int {
  plates: [Plate; 3] = if waiter == :player { [0, 1, 2] } else { [3, 4, 5] }
  plates.count(plate => is_captured(duel, plate))
}

spec fn can_take_opening(menu: Menu, taker: Place, giver: Place) -> Bool {
  Word { opening: menu[giver].opening, ending: menu[taker].ending }.is_listed()
}

// The rules for a swap, in the order that a player would check them.
pub spec fn is_allowed(duel: Game, swap: Swap) -> Bool {
  opaque

  a = duel.menu[swap.first]
  b = duel.menu[swap.second]
  next = swapped(duel.menu, swap)
  captures(duel, :player) < 2
    and captures(duel, :rival) < 2
    and duel.earlier.size < 40
    and not duel.is_draw_agreed
    and not is_captured(duel, swap.first / 2)
    and not is_captured(duel, swap.second / 2)
    and Word { opening: b.opening, ending: a.ending }.is_listed()
    and Word { opening: a.opening, ending: b.ending }.is_listed()
    and next != duel.menu
    and not duel.earlier.has(next)
}

pub spec fn is_over(duel: Game) -> Bool {
  every swap: Swap { not is_allowed(duel, swap) }
}

// Each swap is allowed on the table that the ones before it leave.
pub spec fn is_allowed_chain(duel: Game, swaps: [Swap]) -> Bool {
  decreases swaps.size

  swap = swaps.first() else return true
  is_allowed(duel, swap) and is_allowed_chain(duel.after(swap), swaps[1..])
}

// A draw has been agreed, and nothing else has changed.
pub spec fn is_agreed_draw(before: Game, after: Game) -> Bool {
  after.is_draw_agreed
    and after.orders == before.orders
    and after.menu == before.menu
    and after.earlier == before.earlier
}

// Returns none unless every word is listed.
pub fn Game.start(orders: Menu, menu: Menu) -> Game? {
  claim (result is not none)
    == (menu.all(word => word.is_listed()) and orders.all(word => word.is_listed()))
  claim if result is some(duel) {
    duel.orders == orders
      and duel.menu == menu
      and duel.earlier.is_empty()
      and not duel.is_draw_agreed
  }

  if not [orders, menu].all(words => words.all(word => word.is_listed())) { return none }
  Game { orders, menu, earlier: [] }
}

// Returns the waiter whose diner is waiting for this plate. Until then, it's on the other's tray.
pub fn server_of(plate: Plate) -> Waiter {
  if plate < plate_count / 2 { :player } else { :rival }
}

pub fn swapped(menu: Menu, swap: Swap) -> Menu {
  claim result[swap.first].opening == menu[swap.second].opening
  claim result[swap.second].opening == menu[swap.first].opening
  claim every place in 0..word_count {
    if place != swap.first and place != swap.second { result[place] == menu[place] }
  }

  claim has_same_sounds(menu, result)

  var next = menu
  next[swap.first] = menu[swap.first].with_opening_of(menu[swap.second])
  next[swap.second] = menu[swap.second].with_opening_of(menu[swap.first])
  next
}

// Every pair of places once, whether or not the rules allow that swap.
pub const all_swaps = pairs_of_places()

fn pairs_of_places() -> List<Swap> {
  var swaps = List<Swap>()
  for first in 0..word_count {
    for second in first + 1..word_count { swaps.push(Swap { first, second }) }
  }

  swaps
}

// The build works this out, since a proof can't run the loops that make the list.
const no_pair_is_missing: Bool = has_every_pair(all_swaps)

fn has_every_pair(swaps: [Swap]) -> Bool {
  every first in 0..word_count {
    every second in first + 1..word_count { swaps.has(Swap { first, second }) }
  }
}

proof fn all_swaps_is_complete() {
  claim every swap: Swap {
    if swap.first < swap.second { all_swaps.has(swap) }
  }

  prove no_pair_is_missing
  prove has_every_pair(all_swaps)
}

// Returns the same swap, as `all_swaps` has it.
pub fn in_order(swap: Swap) -> Swap {
  if swap.first < swap.second { swap } else { Swap { first: swap.second, second: swap.first } }
}

proof fn is_among_all_swaps(duel: Game, swap: Swap) {
  require is_allowed(duel, swap)
  claim all_swaps.has(in_order(swap)) and in_order(swap).first < in_order(swap).second
  claim is_allowed(duel, in_order(swap)) and duel.after(in_order(swap)) == duel.after(swap)

  all_swaps_is_complete()
}

// It doesn't matter which of the two words is named first. So a search of `all_swaps` or
// `legal_swaps`, which have each pair just one way round, misses no table that a player can reach.
pub proof fn one_way_round_is_enough(duel: Game) {
  claim every swap: Swap {
    if is_allowed(duel, swap) {
      all_swaps.has(in_order(swap))
        and in_order(swap).first < in_order(swap).second
        and is_allowed(duel, in_order(swap))
        and duel.after(in_order(swap)) == duel.after(swap)
    }
  } by {
    is_among_all_swaps(duel, swap)
  }
}

// The player moves first, and then they take turns.
pub fn Game.to_move(self) -> Waiter {
  if @earlier.size % 2 == 0 { :player } else { :rival }
}

pub fn Game.is_right(self, place: Place) -> Bool { @menu[place] == @orders[place] }

pub fn Game.is_served(self, plate: Plate) -> Bool {
  @is_right(2 * plate) and @is_right(2 * plate + 1)
}

pub fn Game.score(self, waiter: Waiter) -> Int {
  claim result == captures(self, waiter)

  var served = 0
  for plate in 0..plate_count {
    if server_of(plate) == waiter and @is_served(plate) { served += 1 }
  }

  served
}

pub fn Game.has_enough_served(self) -> Bool {
  @score(:player) >= dishes_to_win or @score(:rival) >= dishes_to_win
}

pub fn Game.is_tied(self) -> Bool { @score(:player) == @score(:rival) }

pub fn Game.is_closing_time(self) -> Bool { @earlier.size >= 2 * max_rounds }

// Returns why this swap isn't allowed, or none if it is. It doesn't matter whose turn it is.
pub fn Game.refusal(self, swap: Swap) -> Refusal? {
  claim (result is none) == is_allowed(self, swap)

  // The word that's blamed really can't take the other's opening. If neither can, it's the first.
  claim if result is some(:not_a_word(taker, giver)) {
    not can_take_opening(@menu, taker, giver)
      and if can_take_opening(@menu, swap.first, swap.second) {
        taker == swap.second and giver == swap.first
      } else {
        taker == swap.first and giver == swap.second
      }
  }

  if @has_enough_served() or @is_closing_time() or @is_draw_agreed { return :duel_over }
  if @is_served(swap.first / 2) { return :already_served(swap.first) }
  if @is_served(swap.second / 2) { return :already_served(swap.second) }
  if @menu[swap.first].opening == @menu[swap.second].opening { return :same_opening }

  next = swapped(@menu, swap)
  if not next[swap.first].is_listed() { return :not_a_word(swap.first, swap.second) }
  if not next[swap.second].is_listed() { return :not_a_word(swap.second, swap.first) }
  if @earlier.has(next) { return :repeats_table }
  none
}

// Returns the duel as it would be after a swap that's known to be allowed.
pub fn Game.after(self, swap: Swap) -> Game {
  proved require is_allowed(self, swap)
  claim never panics
  claim result.menu == swapped(@menu, swap)
  claim result.earlier == @earlier + [@menu]
  claim result.orders == @orders
  claim not result.is_draw_agreed
  claim result.to_move() != @to_move()

  // Nobody can take back a captured dish.
  claim every plate: Plate {
    if is_captured(self, plate) { is_captured(result, plate) }
  }

  // A plain copy would be made again as soon as it grew.
  var earlier = List<Menu>()
  earlier.reserve(@earlier.size + 1)
  earlier.extend(@earlier)
  earlier.push(@menu)
  Game { orders: @orders, menu: swapped(@menu, swap), earlier }
}

// Ends the duel as it stands. Whoever has captured more wins a duel, so only a tie can be drawn.
pub fn Game.agree_to_draw(edit self) {
  proved require @is_tied() and not is_over(self)
  claim is_agreed_draw(old self, self)
  claim @outcome() == :drawn

  @is_draw_agreed = true
}

pub fn Game.legal_swaps(self) -> List<Swap> {
  claim every swap in result { is_allowed(self, swap) }
  claim every swap: Swap {
    if swap.first < swap.second and is_allowed(self, swap) { result.has(swap) }
  }

  proof all_swaps_is_complete()
  all_swaps.filter(swap => @refusal(swap) is none)
}

// Returns none while there's still a swap to make.
pub fn Game.outcome(self) -> Outcome? {
  claim (result is not none) == is_over(self)
  claim if result is some(outcome) {
    (outcome == :won(:player)) == (captures(self, :player) > captures(self, :rival))
      and (outcome == :won(:rival)) == (captures(self, :rival) > captures(self, :player))
  }

  if all_swaps.any(swap => @refusal(swap) is none) { return none }
  proof one_way_round_is_enough(self)
  lead = @score(:player) - @score(:rival)
  if lead > 0 { :won(:player) } else if lead < 0 { :won(:rival) } else { :drawn }
}
