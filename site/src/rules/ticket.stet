// Works out the name to enter on the booking.
import ./compare { Comparison }
import ./name { Letter, Name }
import ./policy { line_room, surname_room }

// The whole of the passport's name.
pub fn afresh(passport: Name) -> Name { enter(passport, letter => not letter.is_optional) }

// Changes no more than it has to. A middle name that was left out stays out, and MUELLER keeps its
// E.
pub fn corrected(passport: Name, comparison: Comparison) -> Name {
  enter(passport, letter => match comparison.move_for(letter) {
    some(:same | :replaced | :transposed) => true
    some(:passport_only(:middle_name)) => false
    else => not letter.is_optional
  })
}

// Whether the ticket can be spelled with just the letters that the booking already has.
pub fn adds_no_letters(ticket: Name, booked: Name) -> Bool {
  claim if result {
    every letter in ticket.letters() { booked.letters().any(it => it.code == letter.code) }
  }

  claim result == every letter in ticket.letters() {
    ticket.letters().count(it => it.code == letter.code)
      <= booked.letters().count(it => it.code == letter.code)
  }

  (wanted, held) = (ticket.letters().map(it => it.code), booked.letters().map(it => it.code))
  wanted.all(code => wanted.count(it => it == code) <= held.count(it => it == code))
}

// Whether the booking system will cut this name short.
pub fn overflows(ticket: Name) -> Bool {
  ticket.surname.size > surname_room or ticket.surname.size + ticket.given.size > line_room
}

fn enter(passport: Name, is_wanted: fn(Letter) -> Bool) -> Name {
  given = if passport.is_single() {
    placeholder()
  } else {
    definite(passport.given.filter(is_wanted))
  }

  Name { surname: definite(passport.surname.filter(is_wanted)), given }
}

fn definite(letters: [Letter]) -> List<Letter> {
  letters.map(letter => Letter { ..letter, is_optional: false })
}

// FNU stands for "first name unknown". Its letters come from nowhere in the passport.
fn placeholder() -> List<Letter> {
  ['F', 'N', 'U'].map(code => Letter { code, typed: code, id: -1 })
}
