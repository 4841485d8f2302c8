import ./compare { compare }
import ./helpers { booking, passport }
import ./ticket

fn said(words: [List<Spoken>]) -> Text {
  words.map(word => word.map(spoken => copy spoken.word).join(" ")).join(", ")
}

test "each letter has its own word" {
  letters = booking("ABCDEFGHIJKLMNOPQRSTUVWXYZ/").surname
  initials = spell_out(letters, none)[0].map(spoken => spoken.word.first_bytes(1)).join("")
  expect initials == "ABCDEFGHIJKLMNOPQRSTUVWXYZ"
}

expect said(spell_out(booking("Dü-O'Li Ng/").surname, none))
  == "Delta Uniform, Oscar Lima India, November Golf"

test "corrected letters are stressed, and accents are noted" {
  printed = passport("Núñez/Ana")
  comparison = compare(booking("ANA/NUNES"), printed)
  spoken = spell_out(ticket.corrected(printed, comparison).surname, comparison)[0]
  expect spoken.map(it => it.is_corrected) == [false, false, false, false, true]
  expect spoken.filter_map(it => it.stands_for) == ['Ú', 'Ñ']
}
