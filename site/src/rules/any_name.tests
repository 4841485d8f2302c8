// Runs made-up names through the model of the booking system.
import random { Rng }
import ./booking_system {
  Habits, Honorific, LastWord, Pasting, Person, Suffix, Title, Word, as_initials,
}
import ./helpers { began_as, call, compared, remedy_and_fee }
import ./interview { Answers, Remedy, conduct }

table Accented | printed: Str | plain: Str | expanded: Str | scanned: Str {
  a_umlaut     | "Ä"          | "A"        | "AE"          | "AE"
  o_umlaut     | "Ö"          | "O"        | "OE"          | "OE"
  u_umlaut     | "Ü"          | "U"        | "UE"          | "UE"
  o_slash      | "Ø"          | "O"        | "OE"          | "OE"
  a_ring       | "Å"          | "A"        | "AA"          | "AA"
  d_stroke     | "Đ"          | "D"        | "DJ"          | "D"
  ash          | "Æ"          | "AE"       | "AE"          | "AE"
  sharp_s      | "ß"          | "SS"       | "SS"          | "SS"
  thorn        | "Þ"          | "TH"       | "TH"          | "TH"
  e_acute      | "É"          | "E"        | "E"           | "E"
  c_cedilla    | "Ç"          | "C"        | "C"           | "C"
  l_stroke     | "Ł"          | "L"        | "L"           | "L"
  n_tilde      | "Ñ"          | "N"        | "N"           | "NXX"
}

fn unaccented(text: Str) -> Word {
  Word { printed: text, plain: text, expanded: text, scanned: text }
}

// A title inside a name, as in Adams or Drew, is what's likeliest to be misread.
fn any_piece(edit rng: Rng) -> Word {
  accented = Accented.all[rng.below(Accented.all.size)]
  match rng.below(12) {
    0 => unaccented(Title.all[rng.below(Title.all.size)].name.upper_ascii())
    1 => unaccented(Honorific.all[rng.below(Honorific.all.size)].name.upper_ascii())
    2..=3 => Word {
      printed: accented.printed,
      plain: accented.plain,
      expanded: accented.expanded,
      scanned: accented.scanned,
    }
    else => unaccented("{Char(u8(rng.between('A', 'Z')))}")
  }
}

// A whole word such as MRS or FNU is never read as a name, even if it's MR joined to the name S.
fn any_word(edit rng: Rng) -> Word {
  var word = unaccented("")
  for _ in 0..rng.between(1, 8) {
    piece = any_piece(edit rng)
    word.printed += piece.printed
    word.plain += piece.plain
    word.expanded += piece.expanded
    word.scanned += piece.scanned
  }

  small = word.plain.lower_ascii()
  is_no_name = Title.all.any(title => title.name.starts_with(small) or title.name.ends_with(small))
    or word.plain is "FNU" | "LNU" | "NFN" | "NLN" | "XXX"
  if is_no_name { any_word(edit rng) } else { word }
}

fn maybe_word(edit rng: Rng) -> Word? {
  if rng.chance(0.5) { any_word(edit rng) } else { none }
}

// LADY is only a title on a booking if the passport lacks it.
fn is_named_as(person: Person, honorific: Honorific?) -> Bool {
  word = honorific?.name.upper_ascii() else return false
  [some(person.first), person.middle, person.surname, person.second_surname].any(
    it => it?.plain == word
  )
}

// The first of them has a single name.
pub fn any_people(seed: u32, habits: Habits) -> List<Person> {
  var rng = random.new(seed), people = List<Person>()
  while people.size < 5 {
    var person = Person {
      first: any_word(edit rng),
      middle: none,
      surname: none,
      second_surname: none,
    }

    if not people.is_empty() {
      person.middle = maybe_word(edit rng)
      person.surname = any_word(edit rng)
      person.second_surname = maybe_word(edit rng)
    }

    // The page refuses a name of over 78 letters.
    if person.on_machine_line().size <= 78 and not is_named_as(person, habits.honorific) {
      people.push(person)
    }
  }

  people
}

const costliest = Answers {
  explanation: :documented(:other_id),
  has_same_birth_date: true,
  has_partner_flight: true,
}

fn is_free(booked: Str, printed: Str) -> Bool {
  remedy_and_fee(call(booked, printed, answers: costliest)) is some((:leave | :rearrange, 0))
}

fn remedy(booked: Str, printed: Str, answers: Answers) -> Remedy? {
  remedy_and_fee(call(booked, printed, answers: answers))?.0
}

test "whatever the name and whatever the system did, formatting is free" (
  seed: u32,
  habits: Habits,
  joins_initial: Bool,
) {
  for person in any_people(seed, habits) {
    (booked, printed) =
      (person.as_booked(habits, joins_initial: joins_initial), person.on_passport())
    expect is_free(booked, printed)
  }
}

test "whatever the system did, a hyphen between two surnames is as free as a space" (
  seed: u32,
  habits: Habits,
) {
  // Only the last part may move.
  if habits.moves_first_surname { return }
  for person in any_people(seed, habits) {
    (surnames, given) = person.on_passport().cut('/')
    expect is_free(person.as_booked(habits), "{surnames.replace(" ", "-")}/{given else ""}")
  }
}

test "whatever the name, its pasted line never turns formatting into a fee" (
  seed: u32,
  habits: Habits,
  pasting: Pasting,
) {
  for person in any_people(seed, habits) {
    (booked, pasted) = (person.as_booked(habits), person.as_pasted(pasting))
    expect remedy(booked, pasted, costliest) is none or is_free(booked, pasted)
  }
}

expect remedy("DJOKOVIC/ANA", "P<SRBDOKOVIC<<ANA<<<", costliest) is none
expect is_free("DJOKOVIC/ANA", "Đoković/Ana")

// Puts a letter at the start of the first name.
fn beginning_with(letter: Str, take person: Person) -> Person {
  edit first = person.first
  (first.printed, first.plain) = (letter + first.printed, letter + first.plain)
  first.expanded = letter + first.expanded
  person
}

test "whatever the system did, a letter that only one side has is still counted" (
  seed: u32,
  habits: Habits,
) {
  for person in any_people(seed, habits) {
    if person.on_passport().has('Q') { continue }
    other = beginning_with("Q", person)
    expect not is_free(other.as_booked(habits), person.on_passport())
    expect not is_free(person.as_booked(habits), other.on_passport())
  }
}

// Swaps two neighbors, or drops, doubles or replaces a letter.
fn with_slip(line: Str, edit rng: Rng) -> Text {
  var typed = List<u8>()
  typed.extend(line)
  at = rng.below(typed.size - 1)
  if typed[at..at + 2].all(it => 'A' <= it <= 'Z') {
    match rng.below(6) {
      0 => typed.remove(at)
      1 => typed.insert(at, typed[at])
      2 => typed[at] = 'E'
      else => (typed[at], typed[at + 1]) = (typed[at + 1], typed[at])
    }
  }

  typed.utf8_lossy()
}

test "whatever the slips, an accent never counts higher than the plain letter" (
  seed: u32,
  habits: Habits,
) {
  var rng = random.new(seed)
  for person in any_people(seed, habits) {
    var line = person.as_booked(habits), plain = person.on_passport()
    for _ in 0..rng.between(1, 4) { line = with_slip(line, edit rng) }
    for accented in Accented.all { plain = plain.replace(accented.printed, accented.plain) }
    expect compared(line, person.on_passport()).changes() <= compared(line, plain).changes()
  }
}

test "undoing what the system did to a name never adds to a later fee" (seed: u32, habits: Habits) {
  for person in any_people(seed, habits) {
    mistaken = beginning_with("Q", person)
    original = mistaken.as_booked(habits)
    tidied = conduct(call(original, mistaken.on_passport())).ruling?.ticket else panic("unfinished")

    printed = beginning_with("Z", person).on_passport()
    expect remedy_and_fee(call(tidied.line(), printed, history: began_as(original)))?.1
      == remedy_and_fee(call(original, printed))?.1
  }
}

test "whatever the name, a joined initial with another date of birth is refused" (seed: u32) {
  var rng = random.new(seed)
  (first, middle) = (any_word(edit rng).plain.first_bytes(10), any_word(edit rng))

  if middle.is_suffix() { return }

  // With a middle name such as Amr, JOHNAMR has all of it, and no initial.
  if middle.plain.bytes[1..] == "MR" or middle.plain.bytes[1..] == "MRS" { return }
  booked = "QZ/{first}{middle.plain.first_bytes(1)}{each("", "MR", " MRS")}"
  found = remedy(booked, "Qz/{first} {middle.printed}", Answers { has_same_birth_date: false })
  expect found == some(Remedy.refuse(:birth_date))
}

// Some of them are a single letter, as in John M David.
fn any_middle_names(edit rng: Rng) -> List<Word> {
  var names = List<Word>()
  size = rng.between(2, 4)
  while names.size < size {
    word = any_word(edit rng)

    // LADY is only a title on a booking if the passport lacks it.
    is_honorific = Honorific.from_name(word.plain.lower_ascii()) is not none
    if word.plain.size <= 8 and not word.is_suffix() and not is_honorific { names.push(word) }
  }

  names
}

test "whatever else the system did, initials that are run together are free" (
  seed: u32,
  habits: Habits,
) {
  var rng = random.new(seed)

  // The policy only covers initials that follow the first name.
  if habits.moves_to_other_field == some(LastWord.middle_name) { return }
  for other in any_people(seed, habits)[1..] {
    person = Person { ..other, middle: as_initials(any_middle_names(edit rng)) }
    if person.on_machine_line().size > 78 { continue }
    expect is_free(person.as_booked(habits), person.on_passport())
  }
}

test "whatever the names, initials that are run together need the same date of birth" (seed: u32) {
  var rng = random.new(seed)
  first = long_first_name.first_bytes(rng.between(4, 6))

  // These initials spell no title, and none of the names.
  names = any_middle_names(edit rng).map(name => {
    unaccented("{Char(long_first_name[rng.below(long_first_name.size)])}Q{name.plain}")
  })

  middle = as_initials(names)

  // The longer surname makes the initials fill the line, where they might pass for a cut.
  surname = long_surname.first_bytes(each(2, 24 - first.size - names.size))
  booked = "{surname}/{first}{each("", " ")}{middle.plain}{each("", " MRS")}"
  printed = "{surname}/{first} {middle.printed}"
  expect remedy(booked, printed, Answers { has_same_birth_date: true }) == some(Remedy.leave)
  expect remedy(booked, printed, Answers { has_same_birth_date: false })
    == some(Remedy.refuse(:birth_date))
}

test "whatever the first name, a marriage is accepted if she has kept it" (seed: u32) {
  var rng = random.new(seed)
  (first, before, after) = (any_word(edit rng), any_word(edit rng), any_word(edit rng))
  booked = "WHITWORTH/{first.plain} {each("", before.plain.first_bytes(12))}"
  printed = "Kazakova/{first.printed} {each("", after.plain.first_bytes(12))}"
  answers = Answers {
    explanation: :documented(:marriage),
    has_same_birth_date: true,
    has_partner_flight: false,
  }

  expect remedy(booked, printed, answers) == some(Remedy.rename(:marriage))
}

const long_surname = "HAWKINGTONBRZEZINSKY"

// No title has any of these letters.
const long_first_name = "BJWKZGHNYU"

// With so few letters, a middle name often begins as the surname does, or is the same word.
fn any_short_word(edit rng: Rng) -> Text {
  List.filled_by(rng.between(1, 4), _ => if rng.chance(0.5) { "B" } else { "K" }).join("")
}

test "wherever a surname is, letters that are joined to its front are no title" (
  seed: u32,
  habits: Habits,
) {
  var rng = random.new(seed)
  surname = any_short_word(edit rng)

  // Behind the surname it has to look different, or MRB B is just as well a title and a middle
  // name.
  is_behind = habits.moves_to_other_field == some(LastWord.middle_name)
  middle: Text = if is_behind { "HUY" } else { any_short_word(edit rng) }
  person = Person {
    first: unaccented("ZUG"),
    middle: if rng.chance(0.7) { unaccented(middle) } else { none },
    surname: unaccented(surname),
    second_surname: if rng.chance(0.5) { unaccented("WYN") } else { none },
  }

  title = Title.all[rng.below(Title.all.size)].name.upper_ascii()
  found = [title, "Q".repeat(title.size)].map(front => {
    booked = Person { ..person, surname: unaccented(front + surname) }.as_booked(habits)
    compared(booked, person.on_passport())
  })

  // MXB may also be a title and a stray letter, in a field where the surname isn't. That can count
  // fewer letters, but it never passes for a misspelling.
  (titled, other) = (found[0], found[1])
  expect titled.changes() > 0
  if titled.is_small() {
    expect titled.changes() == other.changes() and other.is_small()
  }
}

test "whatever the names, a title that's joined to a middle name in front of the surname is free" (
  seed: u32,
  title: Title,
  habits: Habits,
) {
  var rng = random.new(seed)
  for other in any_people(seed, habits)[1..] {
    person = Person { ..other, middle: any_word(edit rng) }
    if person.on_machine_line().size > 78 { continue }

    // MRA ABERG is also MR joined to Åberg, and letters on the front of a surname always count.
    if person.middle?.plain == "A" and person.on_passport().contains("Å") { continue }
    booked = person.with_title_on_middle_name(title, habits) else continue
    expect is_free(booked, person.on_passport())
  }
}

test "wherever the line is cut, only the stray letters are counted" (seed: u32) {
  var rng = random.new(seed)
  (surname, first) = (long_surname.first_bytes(rng.between(8, 17)), any_word(edit rng).plain)
  var typed = List<u8>()
  typed.extend("{first}{long_first_name}")
  strays = rng.between(1, 3)
  for _ in 0..strays { typed.insert(rng.between(0, typed.size), 'Q') }

  kept = typed[..min(typed.size, 24 - surname.size)]
  booked = "{surname}/{kept.utf8_lossy()}{each("", " MR")}"
  found = compared(booked, "{surname}/{first}{long_first_name}")
  expect found.changes() <= strays
}

test "whatever title follows it, a name that stops short of the line's end wasn't cut" {
  (surname, size) = (long_surname.first_bytes(each(15..=20)), each(2..=8))
  if surname.size + size >= 24 { return }
  title = "{each("", " ")}{each(Title.all).name}"
  booked = "{surname}/{long_first_name.first_bytes(size)}{title}"
  found = compared(booked, "{surname}/{long_first_name}")
  expect found.changes() == long_first_name.size - size
}

test "a suffix that only the passport has is counted, whichever field it's printed in" (
  seed: u32,
  habits: Habits,
) {
  var rng = random.new(seed)
  suffix = Suffix.all[rng.below(Suffix.all.size)].name
  (first, middle) = (long_first_name.first_bytes(rng.between(3, 6)), each("", "Zygh"))
  father = Person {
    first: unaccented(first),
    middle: if middle == "" { none } else { unaccented(middle) },
    surname: unaccented("WU"),
    second_surname: none,
  }

  // More titles could fill the line, and then a cut would explain the suffix.
  booked = father.as_booked(Habits { ..habits, leading_titles: [], honorific: none })
  son = each("Wu {suffix}/{first} {middle}", "Wu/{first} {middle} {suffix}")
  expect not is_free(booked, son)
}
