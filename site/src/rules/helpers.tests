import ./booking { Booking, History }
import ./compare { compare }
import ./comparison { Comparison }
import ./interview { Answers, Call, Remedy, conduct }
import ./name { Name }

// Both of these read a name that's written as SURNAME/GIVEN.
pub fn booking(line: Str) -> Name {
  name.read_booking(line, "") catch _ { panic("bad booking") }
}

pub fn passport(line: Str) -> Name {
  name.read_passport(line, "") catch _ { panic("bad passport") }
}

pub fn compared(booked: Str, printed: Str) -> Comparison {
  compare(booking(booked), passport(printed))
}

// A caller with the same date of birth, no partner flight, and no answer about a document.
pub const routine = Answers { has_same_birth_date: true, has_partner_flight: false }

pub fn call(
  booked: Str,
  printed: Str,
  history: History = :unchanged,
  answers: Answers = routine,
) -> Call {
  Call { booking: Booking { name: booking(booked), history }, passport: passport(printed), answers }
}

pub fn began_as(line: Str) -> History { :changed(booking(line)) }

pub fn remedy_and_fee(call: Call) -> (Remedy, Int)? {
  conduct(call).ruling.map(it => (it.remedy, it.fee()))
}
