// Proves that the limit on changed letters holds over any number of calls. None of this is run.
import ./booking { Booking }
import ./compare { compare }
import ./interview { Answers, Call, Ruling, conduct }
import ./name { Name }

spec fn after_all(booking: Booking, rulings: [Ruling]) -> Booking {
  last = rulings.last() else return booking
  last.applied_to(after_all(booking, rulings[..rulings.size - 1]))
}

proof fn remembers_original(booking: Booking, rulings: [Ruling]) {
  claim after_all(booking, rulings).original() == booking.original()

  if rulings.size > 0 { remembers_original(booking, rulings[..rulings.size - 1]) }
}

// Whatever the earlier callers got, a passport that's more than three letters from the name that
// was first booked is never accepted as a spelling correction.
pub proof fn small_corrections_never_add_up(
  first: Name,
  earlier: [Ruling],
  passport: Name,
  answers: Answers,
) {
  spec start = Booking { name: first, history: :unchanged }
  claim if conduct(Call {
    booking: after_all(start, earlier),
    passport,
    answers,
  }) returns interview {
    if interview.ruling is some(ruling) and ruling.remedy is :respell | :restore {
      compare(first, passport).changes() <= 3
    }
  }

  remembers_original(start, earlier)
}
