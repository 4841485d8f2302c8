import ./compare { compare }
import ./helpers { booking, passport }
import ./ticket

fn surname_of(line: Str) -> List<List<Spoken>> {
  name = booking(line)
  spell_out(name.surname, compare(name, name), false)
}

fn said(words: [List<Spoken>]) -> Text {
  words.map(word => word.map(spoken => copy spoken.word).join(" ")).join(", ")
}

test "each letter has its own word" {
  word = surname_of("ABCDEFGHIJKLMNOPQRSTUVWXYZ/")[0]
  initials = word.map(spoken => spoken.word.first_bytes(1)).join("")
  expect initials == "ABCDEFGHIJKLMNOPQRSTUVWXYZ"
}

expect said(surname_of("Dü-O'Li Ng/")) == "Delta Uniform, Oscar Lima India, November Golf"

test "corrected letters are stressed, and accents are noted" {
  printed = passport("Núñez/Ana")
  comparison = compare(booking("ANA/NUNES"), printed)
  spoken = spell_out(ticket.corrected(printed, comparison).surname, comparison, true)[0]
  expect spoken.map(it => it.is_corrected) == [false, false, false, false, true]
  expect spoken.filter_map(it => it.stands_for) == ['Ú', 'Ñ']
}
