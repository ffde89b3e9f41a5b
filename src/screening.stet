// Keeps three words off random tables. It knows no others, so a table that passes can still make a
// rude dish. A table that's asked for by its number isn't screened.
import ./game { Menu, word_count }
import ./vocabulary { listed_words }

// Each is innocent alone, but makes an offensive dish after some of the other words.
const risky_words = listed_words("teen trash scum")

// No swaps can put a risky word on this table, since none adds a sound to it.
pub spec fn never_has_risky_word(start: Menu) -> Bool {
  every menu: Menu {
    if game.has_same_sounds(start, menu) {
      every word in menu { not risky_words.has(word) }
    }
  }
}

// Whether the table has both the opening and the ending of a risky word, on any of its plates.
pub fn has_risky_sounds(menu: Menu) -> Bool {
  claim if not result { never_has_risky_word(menu) }

  prove every later: Menu {
    every place in 0..word_count {
      if game.has_same_sounds(menu, later) {
        menu.any(word => word.opening == later[place].opening)
      }
    }
  } by {
    game.no_opening_is_new(menu, later, place)
  }

  risky_words.any(risky => {
    menu.any(word => word.opening == risky.opening)
      and menu.any(word => word.ending == risky.ending)
  })
}
