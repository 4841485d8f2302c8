// Reads what the agent typed as a name made of the letters A to Z.
import unicode
import ./formatting_spec { spells_at }
import ./latin
import ./policy { line_room }

// This is twice what a passport's machine-readable line holds for both fields together.
pub const max_letters = 78

pub const titles: List<Text> = [
  "MRS", "MR", "MS", "MISS", "MSTR", "MASTER", "MX", "DR", "PROF", "REV", "SIR",
]

// Some of these are names too. So they're only titles as separate words on a booking, and only if
// the passport lacks them. CHD and INF mark a child and an infant.
pub const word_titles: List<Text> = [
  "CAPT", "LORD", "LADY", "MME", "MLLE", "HERR", "FRAU", "SRA", "SRTA", "CHD", "INF",
]

// These tell a father from his son, so they aren't middle names that may be left out.
pub const suffixes: List<Text> = ["JR", "SR", "JNR", "SNR", "II", "III", "IV"]

// Systems that insist on two names fill the spare field with one of these.
pub const fillers: List<Text> = [
  "FNU", "LNU", "NFN", "NLN", "XXX", "UNKNOWN", "NOFIRSTNAME", "NOLASTNAME",
]

// A single name counts as a first name, however many words it has. A suffix that's printed with
// the surname counts as part of that.
pub type Part = surname | first | middle | suffix | title

// What comes before a letter. A field begins as if after a space.
pub type Gap = nothing | apostrophe | hyphen | space

pub type Capital = Char where 'A' <= it <= 'Z'

pub data Letter {
  code: Capital,
  // The character that it stands for, such as Ü.
  typed: Char,
  // It follows another letter for the same character, as the second S for ß does.
  is_tail: Bool = false,
  // It's the E that may or may not be written for an umlaut, or the like.
  is_optional: Bool = false,
  // It's in a booked word that's one of `word_titles`, and that the passport lacks.
  may_be_title: Bool = false,
  gap: Gap = :nothing,
  part: Part = :surname,
  // No other letter of the name has this number.
  id: Int = 0,
}

// `is_machine_read` means that it's from a passport's machine-readable line.
pub data Name { surname: List<Letter>, given: List<Letter>, is_machine_read: Bool = false }

pub type Problem = blank | too_long | not_latin(Char) | not_a_letter(Char)

// The letters of a title match nothing, or JO MS would be two letters away from James.
pub fn Letter.matches(self, other: Letter) -> Bool { @code == other.code and @part != :title }

pub fn Name.is_single(self) -> Bool { @surname.is_empty() or @given.is_empty() }

pub fn Name.letters(self) -> List<Letter> { @surname + @given }

// Whether the word is anywhere in the name, with its accents either dropped or spelled out.
pub fn Name.spells(self, word: [Letter]) -> Bool {
  whole = joined(@letters())
  in_either_spelling(word, spelling => whole.contains(spelling))
}

// Whether the letters `from..to` of the given names reach the end of the line, and are the start of
// `word`. So they may be all that the system kept of it.
pub fn Name.has_cut_word(self, word: Str, from: Size, to: Size) -> Bool {
  proved require from <= to <= @given.size

  @surname.size + to >= line_room
    and to - from <= word.size
    and every at in from..to { Int(@given[at].code) == Int(word[at - from]) }
}

// Whether the letters pass this check with their accents either spelled out or dropped.
pub fn in_either_spelling(letters: [Letter], passes: fn(Str) -> Bool) -> Bool {
  passes(joined(letters)) or passes(joined(plainly(letters)))
}

// Spells each accent as its plain letter.
pub fn plainly(letters: [Letter]) -> List<Letter> { letters.filter(it => not it.is_optional) }

// Whether any of its accents has a second spelling.
pub fn Name.has_extra_letters(self) -> Bool { @letters().any(it => it.is_optional) }

pub fn Name.plain(self) -> Name {
  Name { ..self, surname: plainly(@surname), given: plainly(@given) }
}

// Writes the name as a booking shows it, as in GARCIA LOPEZ/MARIA.
pub fn Name.line(self) -> Text { "{spaced(@surname)}/{spaced(@given)}" }

// Returns the letters with a space for each space or hyphen.
pub fn spaced(letters: [Letter]) -> Text {
  claim result.bytes.filter(byte => byte != ' ')
    == bytes_of(letters.filter(it => not it.is_optional))

  var text = ""
  for letter in letters {
    if letter.gap is :space | :hyphen and not text.is_empty() { text.add(" ") }
    if not letter.is_optional { text.push_char(letter.code) }
  }

  text
}

pub fn joined(letters: [Letter]) -> Text {
  claim result.bytes == bytes_of(letters)

  var text = ""
  for letter in letters { text.push_char(letter.code) }
  text
}

pub fn has_at(letters: [Letter], word: Str, from: Int) -> Bool {
  claim result == spells_at(letters, word, from)

  to = from + word.size
  0 <= from < to <= letters.size and joined(letters[from..to]) == word
}

// Returns the start and the end of each word. A hyphen doesn't end a word.
pub fn word_spans(letters: [Letter]) -> List<(Size, Size)> {
  claim every span in result { span.0 < span.1 <= letters.size }
  claim every span in result { is_word(letters, span.0, span.1) }
  claim letters.is_empty() or result.last()?.1 == letters.size
  claim every span: (Size, Size) {
    if is_word(letters, span.0, span.1) { result.has(span) }
  }

  var spans = List<(Size, Size)>(), start: Size = 0
  for at, _ in letters {
    invariant start <= at and is_between_words(letters, start)
    invariant every inner in start + 1..at + 1 { not is_between_words(letters, inner) }
    invariant every span: (Size, Size) {
      if is_word(letters, span.0, span.1) and span.1 <= at { spans.has(span) }
    }

    end = at + 1
    if end == letters.size or letters[end].gap == :space {
      spans.push((start, end))
      start = end
    }
  }

  spans
}

// Titles and fillers stay in a booked name, since only the passport can tell that the MS of
// ADAMS isn't a title.
pub fn read_booking(surname: Str, given: Str) -> Name {
  (first_field, second_field) = fields(surname, given)
  from_fields(read_letters(first_field), read_letters(second_field))
}

pub fn read_passport(surname: Str, given: Str) -> Name {
  // The rules let a middle name be left out, so no other word is marked as one.
  claim if succeeds { has_true_parts(result) }
  claim if succeeds {
    result.is_machine_read == (surname.has('<') or given.has('<'))
  }

  name = without_extras(read_booking(surname, given))
  Name { ..name, is_machine_read: surname.has('<') or given.has('<') }
}

// Returns a booked name as a passport would have it, without titles or fillers. A filler that's cut
// goes too, if it's all that the given names have after their titles.
pub fn Name.as_passport(self) -> Name? {
  start = @given.size - without_titles(@given).size
  has_cut_filler =
    not @surname.is_empty() and fillers.any(word => @has_cut_word(word, start, @given.size))
  without_extras(if has_cut_filler { Name { ..self, given: [] } } else { self }) catch _ {
    return none
  }
}

// Drops titles and fillers. A single name ends up as the surname, whichever field it was typed in.
fn without_extras(name: Name) -> Name {
  (family, own) = (without_titles(name.surname), without_titles(name.given))
  if own.is_empty() or (is_filler(own) and not family.is_empty()) { return single(family) }
  if family.is_empty() or is_filler(family) { return single(own) }
  plain = from_fields(family, own)
  Name { ..plain, given: with_suffixes_marked(plain.given) }
}

fn with_suffixes_marked(given: [Letter]) -> List<Letter> {
  claim result.size == given.size
  claim every at, letter in given {
    result[at] == letter
      or (letter.part == :middle and result[at] == Letter { ..letter, part: :suffix })
  }

  var letters: List<Letter> = given
  for (from, to) in word_spans(given) {
    if not suffixes.has(joined(given[from..to])) { continue }
    for at in from..to {
      if given[at].part == :middle { letters[at].part = :suffix }
    }
  }

  letters
}

fn single(letters: [Letter]) -> Name {
  Name { surname: letters.map(letter => Letter { ..letter, part: :first }), given: [] }
}

fn is_filler(letters: [Letter]) -> Bool { fillers.has(joined(letters)) }

// A passport may print a title such as Dr., which isn't part of the name.
fn without_titles(letters: [Letter]) -> List<Letter> {
  for (start, end) in word_spans(letters) {
    if not titles.has(joined(letters[start..end])) { return letters[start..] }
  }

  letters
}

// Either field may be empty, so that a person with a single name is never turned away.
fn from_fields(take surname: List<Letter>, take given: List<Letter>) -> Name {
  claim succeeds == (0 < old surname.size + old given.size <= max_letters)
  claim if succeeds {
    result.given.size == old given.size and has_given_parts(result.given)
  }

  claim if succeeds {
    every letter in result.surname { letter.part == :surname }
  }

  if surname.is_empty() and given.is_empty() { fail Problem.blank }
  if surname.size + given.size > max_letters { fail Problem.too_long }

  for at, edit letter in surname { (letter.part, letter.id) = (:surname, at) }
  var part = Part.first
  for at, edit letter in given {
    if at > 0 and letter.gap == :space { part = :middle }
    letter.part = part
    letter.id = surname.size + at
  }

  Name { surname, given }
}

// A whole name may be pasted into one field, as SMITH/JOHN or as P<GBRSMITH<<JOHN<<<.
fn fields(surname: Str, given: Str) -> (Str, Str) {
  if not surname.is_blank() and not given.is_blank() { return (surname, given) }

  line = if given.is_blank() { surname.trim() } else { given.trim() }
  if line.cut('/') is (before, some(after)) { return (before, after) }
  if without_country(line).cut_text("<<") is (before, some(after)) { return (before, after) }
  (surname, given)
}

// A passport's line begins with two characters for the kind of document, and three for its country.
fn without_country(line: Str) -> Str {
  is_whole_line = line.starts_with("P<") or (line.starts_with("P") and line.size == 44)
  if not is_whole_line { return line }
  line.strip_prefix(line.first_bytes(5)) else line
}

fn read_letters(text: Str) -> List<Letter> {
  var letters = List<Letter>(), gap = Gap.space
  for typed in unicode.nfc(text).chars {
    if gap_for(typed) is some(next_gap) {
      if Int(next_gap) > Int(gap) { gap = next_gap }
      continue
    }

    spelling = latin.spell(typed) else fail problem_with(typed)
    shown = unicode.upper_char(typed)
    start = letters.size
    for code in spelling.letters.chars {
      letters.push(Letter { code, typed: shown, is_tail: letters.size > start, gap })
      gap = :nothing
    }

    if spelling.extra is some(code) {
      letters.push(Letter { code, typed: shown, is_tail: true, is_optional: true })
    }
  }

  letters
}

// Returns none for a character that has to be a letter.
fn gap_for(typed: Char) -> Gap? {
  if typed.is_space() or typed is '.' | ',' | '<' { return :space }
  if typed is '-' | '‐' | '‑' | '–' | '—' | '·' { return :hyphen }
  if typed is '\'' | '’' | '‘' | '`' | '´' | 'ʻ' | 'ʼ' { return :apostrophe }
  is_unseen = unicode.is_default_ignorable(typed) or unicode.mark_category(typed) is not none
  if is_unseen { :nothing } else { none }
}

fn problem_with(typed: Char) -> Problem {
  if unicode.is_letter(typed) { :not_latin(typed) } else { :not_a_letter(typed) }
}

// The rest of this file is for the claims, and is never run.

pub spec fn bytes_of(letters: [Letter]) -> [u8] { letters.map(letter => u8(Int(letter.code))) }

pub spec fn is_word(letters: [Letter], from: Int, to: Int) -> Bool {
  0 <= from < to <= letters.size
    and is_between_words(letters, from)
    and is_between_words(letters, to)
    and every at in from + 1..to { letters[at].gap != :space }
}

pub spec fn is_between_words(letters: [Letter], at: Int) -> Bool {
  at == 0 or at == letters.size or (0 < at < letters.size and letters[at].gap == :space)
}

// What follows a space in the given names is a middle name or a suffix. A single name is a first
// name.
spec fn has_true_parts(name: Name) -> Bool {
  own = if name.given.is_empty() { Part.first } else { Part.surname }
  (every letter in name.surname { letter.part == own }) and has_given_parts(name.given)
}

spec fn has_given_parts(given: [Letter]) -> Bool {
  every at, letter in given {
    follows_space = any earlier in 1..at + 1 { given[earlier].gap == :space }
    if follows_space { letter.part is :middle | :suffix } else { letter.part == :first }
  }
}
