import ./tables { word }

test "words are split by sound, and not by spelling" {
  expect word("steak").sounds() == "st-ake"
  expect word("knot").sounds() == "n-ot"
  expect word("cake").opening == word("kale").opening
  expect word("chic").opening != word("cheek").opening
  expect word("yacht").ending == word("squat").ending
}

test "a new opening may change the whole spelling" {
  expect word("cake").with_opening_of(word("stew")).spelling() == "steak"
  expect word("pie").with_opening_of(word("thick")).spelling() == "thigh"
  expect not word("toast").with_opening_of(word("brie")).is_listed()
}

test "only whole, listed words are found" {
  expect find(each("", "cak", "cakes", "k:cake", "-ake")) is none
}

test "each spelling is plain letters, and names one word" {
  expect vocabulary.spellings.size > 1000
  for listed, spelling in vocabulary.spellings {
    expect spelling.size > 0 and spelling.bytes.all(letter => letter is 'a'..='z')
    expect find(spelling) == listed
  }
}

// Otherwise a swap could be refused though the sounds on the table spell a word, as "br-ie" would.
test "no refused pair of sounds reads like a listed word" {
  spellings = Set.of(vocabulary.spellings.values())
  for opening, start in vocabulary.openings {
    for ending, rest in vocabulary.endings {
      if spellings.has("{start}{rest}") {
        expect Word { opening: u8(opening), ending: u8(ending) }.is_listed()
      }
    }
  }
}

// The rules' proofs take `is_listed` on trust, so this checks it against the list's own text.
test "two sounds make a word just when the list says so" {
  for ending, rest in vocabulary.endings {
    line = word_list.lines().first_where(each_line => each_line.starts_with("-{rest} "))
      else panic("an ending has no line")
    for opening, start in vocabulary.openings {
      pair = Word { opening: u8(opening), ending: u8(ending) }
      expect pair.is_listed() == line.contains(" {start}:")
      if pair.is_listed() { expect line.words().has("{start}:{pair.spelling()}") }
    }
  }
}

// Slurs and obscenities that are short enough to be an opening and an ending, each written
// backwards.
const offensive_words = """
  cips diy drat drut ekid ekik ekyd epar erohw etihs gaf gahs gals gin gnom gow ikap kcid kcirp
  kcoc kcuf knaks knaw knihc koog koops muc nooc nrop ogad omoh paj parc pow pyg ssip tawt tihs
  tit tnuc tuark tuls zaps zzij
  """

// Evens out the ways to spell one sound, so that "k-at" reads as "cat" does.
fn as_read(text: Str) -> Text {
  var plain = text.replace("-", "")
  for (letters, sound) in [("ce", "se"), ("ck", "k"), ("c", "k"), ("wh", "w"), ("pp", "p")] {
    plain = plain.replace(letters, sound)
  }

  plain
}

test "no word reads as a slur or an obscenity, by its spelling or by the sounds shown for it" {
  offensive =
    offensive_words.words().map(backwards => as_read(backwards.bytes.reversed().utf8_lossy()))
  culprits = all_words().filter(listed => {
    offensive.has(as_read(listed.spelling())) or offensive.has(as_read(listed.sounds()))
  })

  expect culprits.map(listed => listed.spelling()) == []
}

// The rest of this file works out each word's sounds a second way, from its spelling.

// Splits a spelling before its first vowel sound, as in "squ" and "are".
fn split_spelling(spelling: Str) -> (Str, Str) {
  var size = spelling.find_in(ascii_set("aeiouy")) else spelling.size
  if spelling.starts_with("y") or spelling[..size].ends_with("q") { size += 1 }
  (spelling[..size], spelling[size..])
}

// Returns the sound that these letters usually make at the start of a word.
fn usual_opening(letters: Str) -> Text {
  match letters {
    "ch" => "ch"
    "gh" => "g"
    "gn" | "kn" => "n"
    "phr" => "fr"
    "rh" | "wr" => "r"
    "sch" => "sk"
    "wh" => "w"
    else => letters.replace("c", "k").replace("qu", "kw")
  }
}

const irregular_entries = "sh:chic j:gee j:gene s:scene t:thyme t:two h:who y:ewe y:use"

// Each ending, and how it's spelled in the words that don't spell it as its heading does.
const other_spellings = """
  -ack ak aque, -ail ale aille eil, -ain ane eign ein, -air ear are ayer, -ake eak, -am amb,
  -app ap, -ape epe, -arred ard uard, -art eart, -ate ait eight eat aight, -azed aised ased,
  -each eech, -eamed eemed emed, -ed ead aid, -ee ie ea e ey i, -eek eak ique ic iek, -eel eal iel,
  -een ean ene, -eer ear ere ier eir, -eet eat, -eeze ees eese eas eys ease is eaze, -elly eli,
  -erry ery, -ickle ickel, -ide yed ied uide, -illed uild, -ime imb yme, -ine ign ein, -ink inc,
  -ipped ypt ipt, -ite ight eight, -oast osed ost ossed, -ock ok, -od ad, -oh eau ow ough oe o ew,
  -oked oaked, -old oled olled, -ole owl oll oal, -oo ue ew o u oup oux oe ewe, -oodle udel,
  -oop upe oup, -oose euce uice ousse uce use, -op ap, -opped apped, -orn ourn, -ot at att acht,
  -out oubt ought, -ower our, -own oun, -ude ooed ewed ood ued ewd, -uffed oughed uft, -umb um ome,
  -un one on, -unny oney, -ut utt, -ye uy y igh ie
  """

fn can_spell(ending: Str, letters: Str) -> Bool {
  letters == ending or other_spellings.split(',').any(group => {
    group.words().first() == "-{ending}" and group.words().has(letters)
  })
}

// Returns the words of a list whose spelling doesn't suit the sounds that they're filed under.
fn misfiled(parsed: Vocabulary) -> List<Text> {
  parsed.spellings.filter_map((listed, spelling) => {
    (start, rest) = split_spelling(spelling)
    opening = match irregular_entries.words().first_where(entry => entry.ends_with(":{spelling}")) {
      some(entry) => "{entry.cut(':').0}"
      none => usual_opening(start)
    }

    is_right =
      parsed.openings[listed.opening] == opening and can_spell(parsed.endings[listed.ending], rest)
    if is_right { none } else { copy spelling }
  })
}

test "each word is filed under the sounds that its spelling suggests" {
  expect misfiled(vocabulary) == []
}

test "a word under the wrong opening or the wrong ending would be noticed" {
  expect misfiled(parse("-air b:pear sk:scare c:care s:stair")) == ["pear", "care", "stair"]
  expect misfiled(parse("-eek ch:chic sh:cheek p:peak")) == ["chic", "cheek"]
  expect misfiled(parse("-ick p:pickle t:tick\n-ail t:tear")) == ["pickle", "tear"]
}
