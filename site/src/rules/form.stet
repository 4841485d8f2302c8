// What the agent has typed and answered so far in one call.
import ./booking { Booking, History }
import ./interview { Answers, Call }
import ./name { Name, Problem }

pub data Typed { surname: Text = "", given: Text = "" }

pub type Reading = read(Name) | unread(Problem)

pub fn Typed.as_booking(self) -> Reading {
  :read(name.read_booking(@surname, @given) catch problem { return :unread(problem) })
}

pub fn Typed.as_passport(self) -> Reading {
  :read(name.read_passport(@surname, @given) catch problem { return :unread(problem) })
}

pub fn Reading.name(self) -> Name? {
  if self is :read(name) { name } else { none }
}

pub data Form { booked: Typed = Typed {}, passport: Typed = Typed {} }

// Returns none until both names can be read.
pub fn Form.call(self) -> Call? {
  booking = Booking { name: try @booked.as_booking().name() }
  Call { booking, passport: try @passport.as_passport().name() }
}
