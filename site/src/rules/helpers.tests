import ./compare { compare }
import ./comparison { Comparison }
import ./name { Name }

// Both of these read a name that's written as SURNAME/GIVEN.
pub fn booking(line: Str) -> Name {
  name.read_booking(line, "") catch _ { panic("bad booking") }
}

pub fn passport(line: Str) -> Name {
  name.read_passport(line, "") catch _ { panic("bad passport") }
}

pub fn compared(booked: Str, printed: Str) -> Comparison {
  compare(booking(booked), passport(printed))
}
