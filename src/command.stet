// Reads what the player types. What comes of a line is up to the session.
import ./game { Game, Place }

pub type Command =
  | swap(first: Text, second: Text)
  | list_swaps
  | hint
  | rhymes(Text)
  | review
  | retry(Text?)
  | offer_draw
  | show_table
  | help
  | quit
  | unknown

pub fn parse(line: Str) -> Command {
  plain = line.lower_ascii().replace(",", " ")
  match plain.words().list() {
    [] | ["table"] => :show_table
    ["help"] | ["?"] => :help
    ["quit"] => :quit
    ["swaps"] => :list_swaps
    ["hint"] => :hint
    ["review"] => :review
    ["retry"] => :retry(none)
    ["retry", typed] => :retry(typed)
    ["draw"] => :offer_draw
    ["rhymes", spelling] => :rhymes(spelling)
    ["swap", first, second] | [first, second] => :swap(first, second)
    else => :unknown
  }
}

// Returns where the word that's spelled this way is, if it's on the table.
pub fn place_of(duel: Game, spelling: Str) -> Place? {
  claim (result is not none) == duel.menu.any(word => word.spelling() == spelling)
  claim if result is some(place) { duel.menu[place].spelling() == spelling }

  Place(try duel.menu.find_where(word => word.spelling() == spelling))
}
