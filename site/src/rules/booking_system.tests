// A model of the booking system, which shares no code with the rules that undo its work.

// Each word as the passport prints it, with its accents dropped, and with them spelled out.
table Word  | printed: Str               | plain: Str                 | expanded: Str {
  li        | "Li"                       | "LI"                       | "LI"
  adams     | "Adams"                    | "ADAMS"                    | "ADAMS"
  drew      | "Drew"                     | "DREW"                     | "DREW"
  alexandra | "Alexandra"                | "ALEXANDRA"                | "ALEXANDRA"
  muller    | "Müller"                   | "MULLER"                   | "MUELLER"
  bjorn     | "Bjørn-Åke"                | "BJORNAKE"                 | "BJOERNAAKE"
  obrien    | "O'Brien"                  | "OBRIEN"                   | "OBRIEN"
  strauss   | "Strauß"                   | "STRAUSS"                  | "STRAUSS"
  nguyen    | "Nguyễn"                   | "NGUYEN"                   | "NGUYEN"
  long      | "Wolfeschlegelsteinhausen" | "WOLFESCHLEGELSTEINHAUSEN" | "WOLFESCHLEGELSTEINHAUSEN"
}

pub data Traveler { first: Word, middle: Word?, surname: Word?, second_surname: Word? }
  where surname is not none or (middle is none and second_surname is none)

type Title = mr | mrs | miss | mstr | dr
type SpareField = blank | fnu | lnu | repeat

pub data Habits {
  spells_out_accents: Bool,
  drops_middle_name: Bool,
  swaps_fields: Bool,
  moves_first_surname: Bool,
  title: Title?,
  cuts_title_too: Bool,
  spare_field: SpareField,
}

pub fn Traveler.on_passport(self) -> Text {
  surnames = [@surname, @second_surname].filter_map(word => word?.printed).join(" ")
  given = [some(@first), @middle].filter_map(word => word?.printed).join(" ")
  "{surnames}/{given}"
}

pub fn Traveler.is_too_long(self) -> Bool {
  [some(@first), @middle, @surname, @second_surname].count(word => word == some(Word.long)) > 2
}

pub fn Traveler.as_booked(self, habits: Habits) -> Text {
  (whole_surname, given) = @fields(habits)
  surname = whole_surname.first_bytes(20)
  room = 24 - surname.size
  title = if habits.title is some(chosen) { chosen.name.upper_ascii() } else { "" }
  if habits.cuts_title_too { return "{surname}/{(given + title).first_bytes(room)}" }
  "{surname}/{given.first_bytes(room)} {title}"
}

fn Traveler.fields(self, habits: Habits) -> (Text, Text) {
  first = written(@first, habits)
  if @surname is none {
    return match habits.spare_field {
      :blank => (first, "")
      :fnu => (first, "FNU")
      :lnu => ("LNU", first)
      :repeat => (first, first)
    }
  }

  given = first + (if habits.drops_middle_name { "" } else { written(@middle, habits) })
  (surname, second) = (written(@surname, habits), written(@second_surname, habits))
  if habits.swaps_fields { return (given, surname + second) }

  // A cut would leave nothing of a surname that has been moved behind long given names.
  fits = (given + surname + second).size <= 24
  if habits.moves_first_surname and second != "" and fits { return (second, given + surname) }
  (surname + second, given)
}

fn written(word: Word?, habits: Habits) -> Text {
  some(known) = word else return ""
  if habits.spells_out_accents { known.expanded } else { known.plain }
}
