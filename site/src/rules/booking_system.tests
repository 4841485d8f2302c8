// A model of the booking system, which shares no code with the rules that undo its work.

// Each word as the passport prints it, with its accents dropped, with them spelled out, and as its
// machine-readable line has it.
pub data Word { printed: Text, plain: Text, expanded: Text, scanned: Text }

table Familiar | printed: Str               | plain: Str                 | expanded: Str              | scanned: Str {
  li           | "Li"                       | "LI"                       | "LI"                       | "LI"
  adams        | "Adams"                    | "ADAMS"                    | "ADAMS"                    | "ADAMS"
  drew         | "Drew"                     | "DREW"                     | "DREW"                     | "DREW"
  alexandra    | "Alexandra"                | "ALEXANDRA"                | "ALEXANDRA"                | "ALEXANDRA"
  muller       | "Müller"                   | "MULLER"                   | "MUELLER"                  | "MUELLER"
  bjorn        | "Bjørn-Åke"                | "BJORNAKE"                 | "BJOERNAAKE"               | "BJOERN<AAKE"
  obrien       | "O'Brien"                  | "OBRIEN"                   | "OBRIEN"                   | "OBRIEN"
  strauss      | "Strauß"                   | "STRAUSS"                  | "STRAUSS"                  | "STRAUSS"
  gladys       | "Gladys"                   | "GLADYS"                   | "GLADYS"                   | "GLADYS"
  junior       | "Jr."                      | "JR"                       | "JR"                       | "JR"
  pena         | "Peña"                     | "PENA"                     | "PENA"                     | "PENXXA"
  nguyen       | "Nguyễn"                   | "NGUYEN"                   | "NGUYEN"                   | "NGUYEN"
  long         | "Wolfeschlegelsteinhausen" | "WOLFESCHLEGELSTEINHAUSEN" | "WOLFESCHLEGELSTEINHAUSEN" | "WOLFESCHLEGELSTEINHAUSEN"
}

pub data Person { first: Word, middle: Word?, surname: Word?, second_surname: Word? }

// A person with familiar words for names, for a test to take as a parameter.
pub data FamiliarPerson {
  first: Familiar,
  middle: Familiar?,
  surname: Familiar?,
  second_surname: Familiar?,
} where surname is not none or (middle is none and second_surname is none)

pub fn Word.is_suffix(self) -> Bool { Suffix.from_name(@plain.lower_ascii()) is not none }

fn Familiar.word(self) -> Word {
  Word { printed: @printed, plain: @plain, expanded: @expanded, scanned: @scanned }
}

fn FamiliarPerson.person(self) -> Person {
  Person {
    first: @first.word(),
    middle: @middle?.word(),
    surname: @surname?.word(),
    second_surname: @second_surname?.word(),
  }
}

pub type Title = mr | mrs | ms | miss | mstr | master | mx | dr | prof | rev | sir
pub type Titles = List<Title> where it.size <= 2

// These are only ever written as words of their own.
pub type Honorific = capt | lord | lady | mme | mlle | herr | frau | sra | srta | chd | inf

pub type Suffix = jr | sr | jnr | snr | ii | iii | iv
pub type LastWord = second_surname | middle_name

pub type SpareField =
  | blank
  | repeat
  | fnu
  | nfn
  | xxx
  | unknown
  | nofirstname
  | lnu
  | nln
  | nolastname

pub data Habits {
  spells_out_accents: Bool,
  drops_middle_name: Bool,
  leaves_its_initial: Bool,
  swaps_fields: Bool,
  moves_first_surname: Bool,
  moves_to_other_field: LastWord?,
  keeps_spaces: Bool,
  title: Title?,
  leading_titles: Titles,
  joins_leading_titles: Bool,
  honorific: Honorific?,
  puts_honorific_first: Bool,
  cuts_title_too: Bool,
  spare_field: SpareField,
}

pub fn FamiliarPerson.on_passport(self) -> Text { @person().on_passport() }

pub fn Person.on_passport(self) -> Text {
  surnames = [@surname, @second_surname].filter_map(word => word?.printed).join(" ")
  given = [some(@first), @middle].filter_map(word => word?.printed).join(" ")
  "{surnames}/{given}"
}

pub fn FamiliarPerson.on_machine_line(self) -> Text { @person().on_machine_line() }

// This has the whole of the name, even if that's more than a real line's 39 characters.
pub fn Person.on_machine_line(self) -> Text {
  surnames = [@surname, @second_surname].filter_map(word => word?.scanned).join("<")
  given = [some(@first), @middle].filter_map(word => word?.scanned).join("<")
  whole = if surnames == "" { "{given}<<" } else { "{surnames}<<{given}" }
  "P<UTO{whole}".pad_end(44, fill: '<')
}

// How a line may differ from that by the time it's pasted.
pub data Pasting { is_cut: Bool, has_second_code: Bool, loses_padding: Bool }

pub fn Person.as_pasted(self, pasting: Pasting) -> Text {
  var line = @on_machine_line()

  // A cut always leaves room for the start of the given names.
  if pasting.is_cut and line.size > 44 {
    (surnames, given) = line.cut_text("<<")
    line = "{surnames.first_bytes(40)}<<{given else ""}".first_bytes(44)
  }

  if pasting.has_second_code { line = "PP{line.bytes[2..].utf8_lossy()}" }
  while pasting.loses_padding and line.ends_with("<<<") { line.truncate(line.size - 1) }
  line
}

// Several middle names, which the booking has as one word of initials.
pub fn as_initials(names: [Word]) -> Word {
  initials = names.map(name => name.plain.first_bytes(1)).join("")
  Word {
    printed: names.map(name => copy name.printed).join(" "),
    plain: initials,
    expanded: initials,
    scanned: names.map(name => copy name.scanned).join("<"),
  }
}

// Returns each line that an agent might rightly enter, with accents dropped.
pub fn FamiliarPerson.fair_entries(self) -> List<Text> {
  surnames = [@surname, @second_surname].filter_map(word => word?.entered()).join(" ")
  if surnames == "" { return ["{@first.entered()}/FNU"] }
  line = "{surnames}/{@first.entered()}"
  middle = @middle?.entered() else return [line]
  if not @has_middle_name() { return ["{line} {middle}"] }
  [line, "{line} {middle.first_bytes(1)}", "{line} {middle}"]
}

fn Familiar.entered(self) -> Text {
  if self == :bjorn { "BJORN AKE" } else { @plain }
}

pub fn FamiliarPerson.has_middle_name(self) -> Bool { @middle?.word().is_suffix() == false }

pub fn FamiliarPerson.is_too_long(self) -> Bool {
  [some(@first), @middle, @surname, @second_surname].count(word => word == some(Familiar.long)) > 2
}

pub fn FamiliarPerson.as_booked(self, habits: Habits, joins_initial: Bool = false) -> Text {
  @person().as_booked(habits, joins_initial: joins_initial)
}

// `joins_initial` writes a middle name as one letter at the end of the first name.
pub fn Person.as_booked(self, habits: Habits, joins_initial: Bool = false) -> Text {
  (surnames, given_names) = @fields(habits, joins_initial)
  surname = cut(in_field(surnames, habits), 20)
  given = in_field(given_names, habits)
  room = 24 - letter_count(surname)
  title = if habits.title is some(chosen) { chosen.name.upper_ascii() } else { "" }
  honorific = if habits.honorific is some(chosen) { chosen.name.upper_ascii() } else { "" }

  // In front, it has to leave room for four letters of a first name, and for all of a moved name.
  is_regrouped =
    habits.swaps_fields or habits.moves_first_surname or habits.moves_to_other_field is not none
  needed = if is_regrouped { max(4, letter_count(given)) } else { 4 }
  is_first = habits.puts_honorific_first and room - honorific.size >= needed
  after = if is_first { "" } else { honorific }
  var before = if is_first { "{honorific} " } else { "" }
  for leading in habits.leading_titles {
    if room - letter_count(before) - leading.name.size < needed { break }
    before += "{leading.name.upper_ascii()}{if habits.joins_leading_titles { "" } else { " " }}"
  }

  // Titles are never joined to the front of a surname.
  if habits.swaps_fields and @surname is not none { before += " " }
  if habits.cuts_title_too {
    return "{surname}/{cut("{before}{given}{title} {after}", room)}"
  }

  "{surname}/{cut("{before}{given}", room)} {title} {after}"
}

// Splits the name before its middle name and joins a title to that, as in MRPAUL SMITH/JOHN.
// Returns none if the surname would be cut, since the title may then be counted (see README.md).
pub fn Person.with_title_on_middle_name(self, title: Title, habits: Habits) -> Text? {
  (first, middle) = (written(@first, habits), title.name.upper_ascii() + written(@middle, habits))
  moved = in_field([middle, written(@surname, habits), written(@second_surname, habits)], habits)
  (family, given) = if habits.swaps_fields { (first, moved) } else { (moved, first) }
  surname = cut(family, 20)
  room = 24 - letter_count(surname)
  if letter_count(moved) > (if habits.swaps_fields { room } else { 20 }) { return none }
  "{surname}/{cut(given, room)} {habits.title?.name.upper_ascii() else ""}"
}

// Returns the words of each field, some of which may be empty.
fn Person.fields(self, habits: Habits, joins_initial: Bool) -> (List<Text>, List<Text>) {
  may_shorten = @middle is some(word) and not word.is_suffix()
  (has_joined_initial, drops_middle) =
    (may_shorten and joins_initial, may_shorten and habits.drops_middle_name)
  initial = if has_joined_initial { written(@middle, habits).first_bytes(1) } else { "" }
  first = written(@first, habits) + initial
  if @surname is none {
    filler = habits.spare_field.name.upper_ascii()
    return match habits.spare_field {
      :blank => ([first], [])
      :fnu | :nfn | :xxx | :unknown | :nofirstname => ([first], [filler])
      :lnu | :nln | :nolastname => ([filler], [first])
      :repeat => ([first], [first])
    }
  }

  middle = if drops_middle or has_joined_initial { "" } else { written(@middle, habits) }
  (surname, second) = (written(@surname, habits), written(@second_surname, habits))

  // A cut would leave nothing of a word that has been moved behind long names.
  fits = (first + middle + surname + second).size <= 24
    and (not habits.swaps_fields or (first + middle).size + max(surname.size, second.size) <= 20)
  (family, given): (List<Text>, List<Text>) = match habits.moves_to_other_field {
    some(:second_surname) if fits => ([surname], [first, middle, second])
    some(:middle_name) if fits => ([surname, second, middle], [first])
    _ if habits.moves_first_surname and second != "" and fits =>
      ([second], [first, middle, surname])
    _ if drops_middle and habits.leaves_its_initial and not has_joined_initial =>
      ([surname, second], ["{first} {written(@middle, habits).first_bytes(1)}"])
    else => ([surname, second], [first, middle])
  }

  if habits.swaps_fields { (given, family) } else { (family, given) }
}

fn in_field(words: [Text], habits: Habits) -> Text {
  words.filter(word => word != "").join(if habits.keeps_spaces { " " } else { "" })
}

fn letter_count(field: Str) -> Int { field.replace(" ", "").size }

// Spaces take up no room.
fn cut(field: Str, room: Int) -> Text {
  var end = field.size
  while letter_count(field.first_bytes(end)) > room { end -= 1 }
  field.first_bytes(end).trim()
}

fn written(word: Word?, habits: Habits) -> Text {
  some(known) = word else return ""
  if habits.spells_out_accents { known.expanded } else { known.plain }
}
