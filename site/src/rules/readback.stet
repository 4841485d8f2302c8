// Spells a name out for the telephone.
import ./comparison { Comparison }
import ./interview { Ruling }
import ./name { Capital, Letter, Name }

const alphabet: List<Text> = [
  "Alfa", "Bravo", "Charlie", "Delta", "Echo", "Foxtrot", "Golf", "Hotel", "India", "Juliett",
  "Kilo", "Lima", "Mike", "November", "Oscar", "Papa", "Quebec", "Romeo", "Sierra", "Tango",
  "Uniform", "Victor", "Whiskey", "X-ray", "Yankee", "Zulu",
]

// `stands_for` is the passport's own character, where the booking can't hold that.
pub data Spoken { code: Capital, word: Text, stands_for: Char?, is_corrected: Bool }

pub data Passage { key label: Text, words: List<List<Spoken>> }

// `now` compares the passport with the booking as it stands.
pub fn read_back(passport: Name, ruling: Ruling, now: Comparison) -> List<Passage> {
  claim reads_out(result, ruling.ticket, passport.is_single())

  stresses_changes = ruling.remedy is :respell | :restore
  surname = spell_out(ruling.ticket.surname, now, stresses_changes)
  if passport.is_single() { return [Passage { label: "Single name", words: surname }] }

  given = spell_out(ruling.ticket.given, now, stresses_changes)
  [Passage { label: "Surname", words: surname }, Passage { label: "Given names", words: given }]
}

// Returns a list of letters for each word.
fn spell_out(letters: [Letter], now: Comparison, stresses_changes: Bool) -> List<List<Spoken>> {
  claim says(result, letters)

  var words = List<List<Spoken>>()
  for at, letter in letters {
    invariant says(words, letters[..at])

    if letter.is_optional { continue }
    if words.is_empty() or letter.gap is :space | :hyphen { words.push([]) }
    is_corrected = stresses_changes and now.move_for(letter)?.changes() == 1
    words[words.size - 1].push(speak(letter, is_corrected))
  }

  words
}

fn speak(letter: Letter, is_corrected: Bool) -> Spoken {
  Spoken {
    code: letter.code,
    word: word_for(letter.code),
    stands_for: if letter.typed == letter.code { none } else { letter.typed },
    is_corrected,
  }
}

fn word_for(code: Capital) -> Text {
  claim result.size > 1 and Int(result[0]) == Int(code)

  alphabet[Int(code) - Int('A')]
}

// The rest of this file is for the claims, and is never run.

// Each of the ticket's letters is said once and in order, apart from a single name's filler.
pub spec fn reads_out(passages: [Passage], ticket: Name, is_single: Bool) -> Bool {
  passages.size == (if is_single { 1 } else { 2 })
    and says(passages[0].words, ticket.surname)
    and (is_single or says(passages[1].words, ticket.given))
}

spec fn says(words: [List<Spoken>], letters: [Letter]) -> Bool {
  words.flat_map(word => word).map(spoken => (spoken.code, spoken.word))
    == letters.filter(it => not it.is_optional).map(it => (it.code, word_for(it.code)))
}
