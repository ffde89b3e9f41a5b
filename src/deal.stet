// Sets a table by taking the diners' orders, and spoonerizing them until nothing is right.
import random
import ./game { Game, Menu, Swap, all_swaps, plate_count, swapped, word_count }
import ./vocabulary { Word, listed_words }

// An order is one style and one food.
const styles = listed_words("""
  baked black blue boiled braised brewed broiled brown charred chilled chopped cold creamed dipped
  dried dry fried glazed green grilled hot lean light mashed pink plain prime rare raw red roast
  runny smashed smoked sour stale steamed stewed stuffed sweet thick whipped white
  """)

const foods = listed_words("""
  batter bean beer beet berry bread brie bun butter cake cheese cherry chip chop clam cod corn crab
  crepe date dip dough duck fig goose grape hake ham hare hash honey jam jelly juice kale lamb leek
  lime meat mousse noodle nut peach pear peas pickle pie plum quail rice roll skate slaw snack snail
  sole soup sprout steak stew stock strudel tart tea toast trout veal wine wing wrap yam
  """)

// Some orders can hardly be scrambled, so after this many swaps the diners order again.
const max_scrambling_swaps = 60

// A table with fewer opening moves than this is too cramped to be fun.
const min_opening_swaps = 12

spec fn has_different_endings(words: [Word]) -> Bool {
  every i in 0..words.size {
    every j in 0..i { words[i].ending != words[j].ending }
  }
}

spec fn has_no_capture_in_reach(duel: Game) -> Bool {
  every swap: Swap {
    if game.is_allowed(duel, swap) {
      game.captures(duel.after(swap), :player) + game.captures(duel.after(swap), :rival) == 0
    }
  }
}

// The same number always gives the same table.
pub fn deal(table_number: Int) -> Game {
  claim result.earlier.is_empty()
  claim game.has_same_sounds(result.orders, result.menu)
  claim has_different_endings(result.menu)
  claim every place in 0..word_count { result.menu[place] != result.orders[place] }
  claim result.legal_swaps().size >= 12
  claim has_no_capture_in_reach(result)

  var rng = random.new(table_number)
  loop {
    orders = take_orders(edit rng)
    var menu = orders
    for _ in 0..max_scrambling_swaps {
      invariant game.has_same_sounds(orders, menu)

      menu = rng.choice(spoonerisms(menu)) else break
      duel = Game.start(orders, menu) else panic("scrambling made an unlisted word")
      if is_good_start(duel) { return duel }
    }
  }
}

// No two words share an ending. So a dish can only ever match its own order, and no word can be on
// the table twice, which lets a player name one by its spelling.
fn take_orders(edit rng: random.Rng) -> Menu {
  claim has_different_endings(result)

  var words = List<Word>()
  for plate in 0..plate_count {
    invariant words.size == 2 * plate and has_different_endings(words)

    words.push(pick_new_ending(edit rng, styles, words))
    words.push(pick_new_ending(edit rng, foods, words))
  }

  var orders = [words[0]; word_count]
  for place, word in words { orders[place] = word }
  orders
}

fn pick_new_ending(edit rng: random.Rng, choices: [Word], taken: [Word]) -> Word {
  fresh = choices.filter(choice => taken.all(word => word.ending != choice.ending))
  rng.choice(fresh) else panic("there are more endings than places")
}

// Returns the menus of listed words that are one swap away.
fn spoonerisms(menu: Menu) -> List<Menu> {
  claim every next in result { game.has_same_sounds(menu, next) }

  all_swaps
    .map(swap => swapped(menu, swap))
    .filter(next => next != menu and next.all(word => word.is_listed()))
}

// Every word is wrong, there's plenty to do, and the first swap can't capture anything.
fn is_good_start(duel: Game) -> Bool {
  claim if result { has_no_capture_in_reach(duel) }
  claim if result {
    every place in 0..word_count { duel.menu[place] != duel.orders[place] }
  }

  proof game.one_way_round_is_enough(duel)

  for place in 0..word_count {
    if duel.is_right(place) { return false }
  }

  swaps = duel.legal_swaps()
  swaps.size >= min_opening_swaps and swaps.all(swap => {
    next = duel.after(swap)
    next.score(:player) == 0 and next.score(:rival) == 0
  })
}
