fn word(spelling: Str) -> Word { find(spelling) else panic("not in the vocabulary") }

test "words are split by sound, and not by spelling" {
  expect word("steak").sounds() == "st-ake"
  expect word("knot").sounds() == "n-ot"
  expect word("cake").opening == word("kale").opening
  expect word("chic").opening != word("cheek").opening
  expect word("yacht").ending == word("squat").ending
}

test "a new opening may change the whole spelling" {
  expect word("cake").with_opening_of(word("stew")).spelling() == "steak"
  expect word("pie").with_opening_of(word("thick")).spelling() == "thigh"
  expect not word("toast").with_opening_of(word("brie")).is_listed()
}

test "only whole, listed words are found" {
  expect find(each("", "cak", "cakes", "k:cake", "-ake")) is none
}

test "each spelling is plain letters, and names one word" {
  expect vocabulary.spellings.size > 1000
  for listed, spelling in vocabulary.spellings {
    expect spelling.size > 0 and spelling.bytes.all(letter => letter is 'a'..='z')
    expect find(spelling) == listed
  }
}

// Otherwise a player could be told that "br-ie" isn't a word while "brie" is on the table.
test "no refused pair of sounds reads like a listed word" {
  spellings = Set.of(vocabulary.spellings.values())
  for opening, start in vocabulary.openings {
    for ending, rest in vocabulary.endings {
      if spellings.has("{start}{rest}") {
        expect Word { opening: u8(opening), ending: u8(ending) }.is_listed()
      }
    }
  }
}

// The rules' proofs take `is_listed` on trust, so this checks it against the list's own text.
test "two sounds make a word just when the list says so" {
  for ending, rest in vocabulary.endings {
    line = word_list.lines().first_where(each_line => each_line.starts_with("-{rest} "))
      else panic("an ending has no line")
    for opening, start in vocabulary.openings {
      pair = Word { opening: u8(opening), ending: u8(ending) }
      expect pair.is_listed() == line.contains(" {start}:")
      if pair.is_listed() { expect line.words().has("{start}:{pair.spelling()}") }
    }
  }
}
