// Proves that the limit on changed letters holds over any number of calls. None of this is run.
import ./booking { Booking }
import ./compare { compare }
import ./interview { Answers, Call, conduct }
import ./name { Name }

spec fn after_calls(booking: Booking, calls: [(Name, Answers)]) -> Booking {
  (passport, answers) = calls.last() else return booking
  before = after_calls(booking, calls[..calls.size - 1])
  ruling = conduct(Call { booking: before, passport, answers }).ruling else return before
  ruling.applied_to(before)
}

proof fn remembers_original(booking: Booking, calls: [(Name, Answers)]) {
  claim after_calls(booking, calls).original() == booking.original()

  if calls.size > 0 { remembers_original(booking, calls[..calls.size - 1]) }
}

// Whatever the earlier callers got, a passport that's more than three letters from the name that
// was first booked is never accepted as a spelling correction.
pub proof fn small_corrections_never_add_up(
  first: Name,
  earlier: [(Name, Answers)],
  passport: Name,
  answers: Answers,
) {
  spec start = Booking { name: first, history: :unchanged }
  claim if after_calls(start, earlier) returns booking {
    if conduct(Call { booking, passport, answers }) returns interview {
      if interview.ruling is some(ruling) and ruling.remedy is :respell | :restore {
        compare(first, passport).changes() <= 3
      }
    }
  }

  remembers_original(start, earlier)
}
