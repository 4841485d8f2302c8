import ./booking_system { FamiliarPerson, Habits }
import ./compare { compare }
import ./helpers { booking, passport }

fn fixed(booked: Str, printed: Str) -> Text {
  corrected(passport(printed), compare(booking(booked), passport(printed))).line()
}

expect afresh(passport("Müller-O'Neil/Zoë Ann")).line() == "MULLER ONEIL/ZOE ANN"
expect afresh(passport("/Sari")).line() == "SARI/FNU"

expect fixed("MUELER/JURGENMR", "Müller/Jürgen") == "MUELLER/JURGEN"
expect fixed("MEULLER/JO", "Müller/Jo") == "MUELLER/JO"  // Either spelling is one change away.
expect fixed("LI/SROEEN", "Li/Sören") == "LI/SOEREN"
expect fixed("SMYTH/JOHN", "Smith/John Michael") == "SMITH/JOHN"
expect fixed("KIM/JI HO", "Kim/Ji Woo") == "KIM/JI WOO"
expect fixed("SMYTH/JOHN M", "Smith/John Michael") == "SMITH/JOHN M"

expect fixed("ALEXANDRA/FEATHERSTONEHAU", "Featherstonehaugh/Alexandra")
  == "FEATHERSTONEHAUGH/ALEXANDRA"

expect overflows(booking("FEATHERSTONEHAUGH/ALEXANDR"))
  and overflows(booking("WOLFESCHLEGELSTEINHAU/AL"))

expect not overflows(booking("WOLFESCHLEGELSTEINHA/HUGO"))

test "the name that's entered needs no further fix" (person: FamiliarPerson, habits: Habits) {
  if person.is_too_long() { return }
  printed = person.on_passport()
  for line in [afresh(passport(printed)).line(), fixed(person.as_booked(habits), printed)] {
    again = compare(booking(line), passport(printed))
    expect (again.layout, again.changes()) == (:straight, 0)
  }
}

test "the name that's entered has the passport's words, and a middle name whole or as an initial" (
  person: FamiliarPerson,
  habits: Habits,
  joins_initial: Bool,
) {
  if person.is_too_long() { return }
  booked =
    person.as_booked(Habits { ..habits, spells_out_accents: false }, joins_initial: joins_initial)
  expect person.fair_entries().has(fixed(booked, person.on_passport()))
}
