// The one list of words that both waiters use, with each word split into its sounds.

// A word is its two sounds. Each is a position in the vocabulary's list of such sounds.
pub data Word { opening: u8, ending: u8 }

type Vocabulary {
  openings: List<Text> = [],
  endings: List<Text> = [],
  spellings: Map<Word, Text> = Map(),
  // A review asks millions of times whether two sounds make a word, and a Map is too slow for that.
  is_word: [[Bool; 256]; 256] = [[false; 256]; 256],
}
  claim every word: Word { @is_word[word.ending][word.opening] == @spellings.has(word) }

const word_list: Str = embed "words.txt"
const vocabulary = parse(word_list)

// This runs when the program is built, so a mistake in the list stops the build.
fn parse(list: Str) -> Vocabulary {
  var parsed = Vocabulary {}
  for line in list.lines() {
    if line.starts_with("#") { continue }
    (heading, entries) = line.cut(' ')
    ending = number_of(edit parsed.endings, heading.trim_prefix("-"))
    for entry in (entries else panic("an ending has no words")).words() {
      (sound, some(spelled)) = entry.cut(':') else panic("an entry isn't OPENING:WORD")
      word = Word { opening: number_of(edit parsed.openings, sound), ending }
      if parsed.spellings.has(word) { panic("two words have the same sounds") }
      parsed.add(word, spelled)
    }
  }

  parsed
}

fn Vocabulary.add(edit self, word: Word, spelling: Str) {
  @spellings[word] = spelling
  @is_word[word.ending][word.opening] = true
}

// Returns the sound's position, and adds it to the list if it's new.
fn number_of(edit sounds: List<Text>, sound: Str) -> u8 {
  if sounds.find_where(known => known == sound) is some(at) { return u8(at) }
  sounds.push(sound)
  u8(sounds.size - 1)
}

pub fn all_words() -> List<Word> { vocabulary.spellings.keys() }

pub fn find(spelling: Str) -> Word? {
  for word, listed in vocabulary.spellings {
    if listed == spelling { return word }
  }

  none
}

// Returns the words with these spellings, for a constant. A mistake in one stops the build.
pub fn listed_words(spellings: Str) -> List<Word> {
  spellings.words().map(spelling => find(spelling) else panic("not in the vocabulary"))
}

pub fn Word.is_listed(self) -> Bool { vocabulary.is_word[@ending][@opening] }

// Returns what this word becomes with the other's opening, which may not be a listed word.
pub fn Word.with_opening_of(self, other: Word) -> Word {
  Word { opening: other.opening, ending: @ending }
}

pub fn Word.spelling(self) -> Text {
  proved require @is_listed()

  vocabulary.spellings.get(self) else panic("only a listed word has a spelling")
}

// Returns the word as it's judged, such as "st-ake" for "steak".
pub fn Word.sounds(self) -> Text {
  // Sounds that make no listed word may make a slur or an oath.
  proved require @is_listed()

  "{vocabulary.openings[@opening]}-{vocabulary.endings[@ending]}"
}
