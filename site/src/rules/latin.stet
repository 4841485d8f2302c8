// Spells any Latin letter in A to Z, which is all that a booking can hold.
import unicode

// `extra` is a letter that some systems add in place of an accent, as in MUELLER for Müller.
pub data Spelling { letters: Text, extra: Char? = none }

// Returns none for a character that isn't a Latin letter.
pub fn spell(letter: Char) -> Spelling? {
  capital = unicode.upper_char(letter)
  letters = without_accents(capital)
  if letters.is_empty() { return none }
  Spelling { letters, extra: extra_for(capital) }
}

fn without_accents(capital: Char) -> Text {
  if special_spelling(capital) is some(letters) { return letters }
  if not unicode.is_letter(capital) { return "" }

  var letters = ""
  for part in unicode.upper(unicode.nfkd("{capital}")).chars {
    if part is 'A'..='Z' { letters.push_char(part) }
    if special_spelling(part) is some(special) { letters.add(special) }
  }

  letters
}

// Unicode doesn't take these apart into a plain letter and an accent.
table special_spelling(capital: Char) -> Str? {
  'ß' or 'ẞ'        => "SS"
  'Æ'               => "AE"
  'Œ'               => "OE"
  'Þ'               => "TH"
  'Ø' or 'Ɔ'        => "O"
  'Đ' or 'Ð' or 'Ɗ' => "D"
  'Ł'               => "L"
  'Ħ'               => "H"
  'Ŋ'               => "N"
  'Ŧ'               => "T"
  'Ə'               => "A"
  'Ɛ'               => "E"
  else              => none
}

table extra_for(capital: Char) -> Char? {
  'Ä' or 'Ö' or 'Ü' or 'Ø' => 'E'
  'Å'                      => 'A'
  'Đ'                      => 'J'
  else                     => none
}

expect spell('é') == Spelling { letters: "E" }
expect spell('ễ') == Spelling { letters: "E" }
expect spell('ı') == Spelling { letters: "I" }
expect spell('ł') == Spelling { letters: "L" }
expect spell('ß') == Spelling { letters: "SS" }
expect spell('ĳ') == Spelling { letters: "IJ" }
expect spell('ü') == Spelling { letters: "U", extra: 'E' }
expect spell('Ж') is none and spell('7') is none and spell('™') is none
