// What the agent has typed and answered so far about one traveler.
import ./booking { Change, History }
import ./interview { Explanation }
import ./name { Name, Problem, max_letters, spaced }

pub data Typed { surname: Text = "", given: Text = "" }

// Puts SURNAME/GIVEN into its two fields.
pub fn Typed.from_line(line: Str) -> Typed {
  (surname, given) = line.cut('/')
  Typed { surname: surname.trim(), given: given?.trim() else "" }
}

// The new text of one field. Two may arrive between draws, as when a browser fills both in.
pub type Entry = surname(Text) | given(Text)

fn Typed.enter(edit self, entry: Entry) {
  match entry {
    :surname(text) => @surname = text
    :given(text) => @given = text
  }
}

pub type Reading = read(Name) | unread(Problem)

pub fn Typed.as_booking(self) -> Reading {
  :read(name.read_booking(@surname, @given) catch problem { return :unread(problem) })
}

pub fn Typed.as_passport(self) -> Reading {
  :read(name.read_passport(@surname, @given) catch problem { return :unread(problem) })
}

pub fn Typed.is_blank(self) -> Bool { @as_booking() is :unread(:blank) }

pub fn Reading.name(self) -> Name? {
  if self is :read(name) { name } else { none }
}

// How much came from the last call, and can't be edited, since that would restart the count. Each
// of these locks what the one before it does, and more.
pub type Lock = nothing | booked_name | was_changed | whole_history

pub data Form {
  booked: Typed = Typed {},
  passport: Typed = Typed {},
  was_changed: Bool? = none,
  original: Typed = Typed {},
  // How an earlier call on this page changed the name.
  last_change: Change? = none,
  explanation: Explanation? = none,
  has_same_birth_date: Bool? = none,
  lock: Lock = :nothing,
}

// Everything that the agent can type or answer about one traveler.
pub type Input =
  | booked(Entry)
  | passport(Entry)
  | was_changed(Bool)
  | original(Entry)
  | explanation(Explanation)
  | same_birth_date(Bool)

pub table refuses(lock: Lock, input: Input) -> Bool {
  :booked_name or :was_changed or :whole_history | :booked(_) => true
  :was_changed or :whole_history | :was_changed(_)            => true
  :whole_history                 | :original(_)               => true
  _                              | _                          => false
}

// Writes the booked name as the booking shows it, or as it was typed if it can't be read.
pub fn Form.label(self) -> Text {
  match @booked.as_booking() {
    :read(name) => name.line()
    :unread(:blank) => "No name"
    :unread(_) if @booked.given.is_blank() => @booked.surname.trim()
    :unread(_) => "{@booked.surname.trim()}/{@booked.given.trim()}"
  }
}

// Neither name has been typed, so there's nobody here yet.
pub fn Form.is_empty(self) -> Bool { @booked.is_blank() and @passport.is_blank() }

pub fn Form.lacks_booked_name(self) -> Bool {
  @booked.as_booking() is :unread(_) and not @is_empty()
}

pub fn Form.history(self) -> History {
  was_changed = @was_changed else return :unknown
  if was_changed { :changed(@original.as_booking().name()) } else { :unchanged }
}

// Returns none until the agent has said whether the booking was changed.
pub fn Form.first_booked(self) -> Typed? {
  if try @was_changed { @original } else { @booked }
}

// An answer is about the names that were on the screen when it was given. So a change to a name
// forgets the answers that depended on it, and one caller can't inherit another's.
pub fn Form.enter(edit self, input: Input) {
  claim if input is :booked(_) and @lock == :nothing {
    @explanation is none and @has_same_birth_date is none and @first_booked() is none
  }

  if refuses(@lock, input) { return }
  match input {
    :booked(entry) => {
      self = Form { booked: @booked, passport: @passport }
      @booked.enter(entry)
    }
    :passport(entry) => {
      @passport.enter(entry)
      (@explanation, @has_same_birth_date) = (none, none)
    }
    :was_changed(was_changed) => {
      if @was_changed != was_changed { @explanation = none }
      @was_changed = was_changed
    }
    :original(entry) => {
      @original.enter(entry)
      @explanation = none
    }
    :explanation(explanation) => @explanation = explanation
    :same_birth_date(is_same) => @has_same_birth_date = is_same
  }
}

// Returns the form for the next call, for a traveler whose name stays. They gain no earlier change.
pub fn Form.carried(self) -> Form {
  claim is_carried(result, self)
  claim result.booked == @booked
    and result.history() == @history()
    and result.last_change == @last_change

  Form {
    booked: @booked,
    was_changed: @was_changed,
    original: @original,
    last_change: @last_change,
    lock: lock_for(@history()),
  }
}

// Returns the form for the next call, once this call has entered `name`. The original is kept just
// as it was typed, since even a hyphen decides where a first name ends.
pub fn Form.carried_as(self, name: Name, change: Change) -> Form {
  claim is_carried(result, self)
  claim result.was_changed == true and result.lock == :whole_history
  claim result.last_change == some(change)

  Form {
    booked: typed(name),
    was_changed: true,
    original: @first_booked() else panic("a booking is only changed once its history is known"),
    last_change: change,
    lock: :whole_history,
  }
}

table lock_for(history: History) -> Lock {
  :unknown       => :booked_name
  :changed(none) => :was_changed
  else           => :whole_history
}

// FNU is left off a single name that it would make too long to read, since nobody can edit it out.
fn typed(name: Name) -> Typed {
  has_room = name.letters().size <= max_letters
  Typed { surname: spaced(name.surname), given: if has_room { spaced(name.given) } else { "" } }
}

// The rest of this file is for the claims, and is never run.

// The name is locked, and so is an original that's known. The passport and its answers are gone.
pub spec fn is_carried(form: Form, before: Form) -> Bool {
  form.lock != :nothing
    and form.first_booked() == before.first_booked()
    and (if before.first_booked()?.as_booking().name() is not none { form.lock == :whole_history })
    and (form.was_changed == true or before.was_changed != true)
    and form.passport == Typed {}
    and form.explanation is none
    and form.has_same_birth_date is none
}

// A document was shown for this traveler, on this call or for the last change.
pub spec fn has_document(form: Form) -> Bool {
  form.explanation is some(:documented(_)) or form.last_change == some(Change.documented)
}
