// What the agent has typed and answered so far in one call.
import ./booking { Booking, History }
import ./interview { Answers, Call, Explanation, conduct }
import ./name { Name, Problem, max_letters, spaced }

pub data Typed { surname: Text = "", given: Text = "" }

// The new text of one field. Two may arrive between draws, as when a browser fills both in.
pub type Entry = surname(Text) | given(Text)

fn Typed.enter(edit self, entry: Entry) {
  match entry {
    :surname(text) => @surname = text
    :given(text) => @given = text
  }
}

pub type Reading = read(Name) | unread(Problem)

pub fn Typed.as_booking(self) -> Reading {
  :read(name.read_booking(@surname, @given) catch problem { return :unread(problem) })
}

pub fn Typed.as_passport(self) -> Reading {
  :read(name.read_passport(@surname, @given) catch problem { return :unread(problem) })
}

pub fn Reading.name(self) -> Name? {
  if self is :read(name) { name } else { none }
}

pub data Form {
  booked: Typed = Typed {},
  passport: Typed = Typed {},
  was_changed: Bool? = none,
  original: Typed = Typed {},
  answers: Answers = Answers {},
  // The booking and its history came from the last call, and editing them would restart the count.
  is_locked: Bool = false,
}

// Everything that the agent can type or answer.
pub type Input =
  | booked(Entry)
  | passport(Entry)
  | was_changed(Bool)
  | original(Entry)
  | explanation(Explanation)
  | same_birth_date(Bool)
  | partner_flight(Bool)

// Returns none until both names can be read.
pub fn Form.call(self) -> Call? {
  claim if result is some(call) {
    call.booking.original() == @first_booked()?.as_booking().name() and call.answers == @answers
  }

  booking = Booking { name: try @booked.as_booking().name(), history: @history() }
  Call { booking, passport: try @passport.as_passport().name(), answers: @answers }
}

pub fn Form.history(self) -> History {
  was_changed = @was_changed else return :unknown
  if was_changed { :changed(@original.as_booking().name()) } else { :unchanged }
}

// Returns none until the agent has said whether the booking was changed.
pub fn Form.first_booked(self) -> Typed? {
  if try @was_changed { @original } else { @booked }
}

// An answer is about the names that were on the screen when it was given. So a change to a name
// forgets the answers that depended on it, and one caller can't inherit another's.
pub fn Form.enter(edit self, input: Input) {
  claim if input is :booked(_) and not @is_locked {
    @answers == Answers {} and @first_booked() is none
  }

  if @is_locked and input is :booked(_) | :was_changed(_) | :original(_) { return }
  match input {
    :booked(entry) => {
      self = Form { booked: @booked, passport: @passport }
      @booked.enter(entry)
    }
    :passport(entry) => {
      @passport.enter(entry)
      @answers = Answers { has_partner_flight: @answers.has_partner_flight }
    }
    :was_changed(was_changed) => {
      if @was_changed != was_changed { @answers.explanation = none }
      @was_changed = was_changed
    }
    :original(entry) => {
      @original.enter(entry)
      @answers.explanation = none
    }
    :explanation(explanation) => @answers.explanation = explanation
    :same_birth_date(is_same) => @answers.has_same_birth_date = is_same
    :partner_flight(has_one) => @answers.has_partner_flight = has_one
  }
}

// Returns the form for the next call about this booking, if this one's ruling changes it. The
// original is kept just as it was typed, since even a hyphen decides where a first name ends.
pub fn Form.next_call(self) -> Form? {
  claim if result is some(next) {
    next.is_locked
      and next.was_changed == true
      and some(next.original) == @first_booked()
      and next.passport == Typed {}
      and next.answers == Answers { has_partner_flight: @answers.has_partner_flight }
  }

  ruling = try conduct(try @call()).ruling
  if not ruling.remedy.changes_booking() { return none }
  Form {
    booked: typed(ruling.ticket),
    was_changed: true,
    original: @first_booked() else panic("a booking is only changed once its history is known"),
    answers: Answers { has_partner_flight: @answers.has_partner_flight },
    is_locked: true,
  }
}

// FNU is left off a single name that it would make too long to read, since nobody can edit it out.
fn typed(name: Name) -> Typed {
  has_room = name.letters().size <= max_letters
  Typed { surname: spaced(name.surname), given: if has_room { spaced(name.given) } else { "" } }
}
