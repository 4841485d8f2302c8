// What the agent has typed and answered so far in one call.
import ./booking { Booking, History }
import ./interview { Answers, Call, Ruling }
import ./name { Name, Problem, spaced }

pub data Typed { surname: Text = "", given: Text = "" }

// The new text of one field. Two may arrive between draws, as when a browser fills both in.
pub type Entry = surname(Text) | given(Text)

fn Typed.enter(edit self, entry: Entry) {
  match entry {
    :surname(text) => @surname = text
    :given(text) => @given = text
  }
}

pub type Reading = read(Name) | unread(Problem)

pub fn Typed.as_booking(self) -> Reading {
  :read(name.read_booking(@surname, @given) catch problem { return :unread(problem) })
}

pub fn Typed.as_passport(self) -> Reading {
  :read(name.read_passport(@surname, @given) catch problem { return :unread(problem) })
}

pub fn Reading.name(self) -> Name? {
  if self is :read(name) { name } else { none }
}

pub data Form {
  booked: Typed = Typed {},
  passport: Typed = Typed {},
  was_changed: Bool? = none,
  original: Typed = Typed {},
  answers: Answers = Answers {},
}

// Returns none until both names can be read.
pub fn Form.call(self) -> Call? {
  booking = Booking { name: try @booked.as_booking().name(), history: @history() }
  Call { booking, passport: try @passport.as_passport().name(), answers: @answers }
}

pub fn Form.history(self) -> History {
  was_changed = @was_changed else return :unknown
  if was_changed { :changed(@original.as_booking().name()) } else { :unchanged }
}

// An answer is about the names that were on the screen when it was given. So each of these changes
// forgets the answers that depended on it, and one caller can't inherit another's.
pub fn Form.set_booked(edit self, entry: Entry) {
  self = Form { booked: @booked, passport: @passport }
  @booked.enter(entry)
}

pub fn Form.set_passport(edit self, entry: Entry) {
  @passport.enter(entry)
  @answers = Answers { has_partner_flight: @answers.has_partner_flight }
}

pub fn Form.set_was_changed(edit self, was_changed: Bool) {
  if @was_changed != was_changed { @answers.explanation = none }
  @was_changed = was_changed
}

pub fn Form.set_original(edit self, entry: Entry) {
  @original.enter(entry)
  @answers.explanation = none
}

// Returns the form for the next call about this booking, once the ruling has been carried out.
pub fn Form.after(self, ruling: Ruling) -> Form? {
  booking = ruling.applied_to((try @call()).booking)
  Form {
    booked: typed(booking.name),
    was_changed: if booking.history == :unknown { none } else { booking.history != :unchanged },
    original: booking.original().map(typed) else Typed {},
    answers: Answers { has_partner_flight: @answers.has_partner_flight },
  }
}

fn typed(name: Name) -> Typed {
  Typed { surname: spaced(name.surname), given: spaced(name.given) }
}
