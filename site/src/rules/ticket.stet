// Works out the name to enter on the booking.
import ./comparison { Comparison }
import ./name { Letter, Name, bytes_of }
import ./policy { line_room, surname_room }

// The whole of the passport's name.
pub fn afresh(passport: Name) -> Name {
  claim is_name_of(result, passport, true)

  enter(passport, none)
}

// Changes no more than it has to. A middle name that was left out stays out, and MUELLER keeps its
// E.
pub fn corrected(passport: Name, comparison: Comparison) -> Name {
  claim is_name_of(result, passport, false)

  enter(passport, comparison)
}

// Whether the booking system will cut this name short.
pub fn overflows(ticket: Name) -> Bool {
  ticket.surname.size > surname_room or ticket.surname.size + ticket.given.size > line_room
}

// With no comparison to follow, the name is entered in full.
fn enter(passport: Name, comparison: read Comparison?) -> Name {
  given = if passport.is_single() { filler() } else { written(passport.given, comparison) }
  Name { surname: written(passport.surname, comparison), given }
}

fn written(printed: [Letter], comparison: read Comparison?) -> List<Letter> {
  claim is_spelling(result, printed, comparison is none)

  var letters = List<Letter>()
  for letter in printed {
    is_wanted = match comparison?.move_for(letter) {
      some(:same | :replaced | :transposed) => true
      some(:passport_only(:middle_name)) if letter.part == :middle => false
      else => not letter.is_optional
    }

    if is_wanted { letters.push(Letter { ..letter, is_optional: false }) }
  }

  letters
}

// FNU stands for "first name unknown". Its letters come from nowhere in the passport.
fn filler() -> List<Letter> {
  ['F', 'N', 'U'].map(code => Letter { code, typed: code, id: -1 })
}

// The rest of this file is for the claims, and is never run.

// Each field of the ticket spells that field of the passport, and FNU stands beside a single name.
pub spec fn is_name_of(ticket: Name, passport: Name, is_in_full: Bool) -> Bool {
  is_spelling(ticket.surname, passport.surname, is_in_full)
    and if passport.is_single() {
      bytes_of(ticket.given) == "FNU".bytes
    } else {
      is_spelling(ticket.given, passport.given, is_in_full)
    }
}

// `written` has the printed letters in order, and no others. It may lack an accent's extra letter,
// and unless it's in full, letters of a middle name.
spec fn is_spelling(written: [Letter], printed: [Letter], is_in_full: Bool) -> Bool {
  last = printed.last() else return written.size == 0
  earlier = printed[..printed.size - 1]
  may_lack = last.is_optional or (last.part == :middle and not is_in_full)
  (may_lack and is_spelling(written, earlier, is_in_full))
    or (written.last() == some(Letter { ..last, is_optional: false })
      and is_spelling(written[..written.size - 1], earlier, is_in_full))
}
