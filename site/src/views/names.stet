// The two documents, whose names the agent types.
import icons { Icon }
import ../desk
import ../rules/form { Entry, Form, Reading, Typed }
import ../rules/name { Problem, max_letters }

pub view Names() {
  live booking_hint: Text = match desk.form.history() {
    :changed(some(original)) => "First booked as {original.line()}."
    else => "Copy it exactly, title and all, or paste SURNAME/GIVEN."
  }

  live passport_hint: Str = if desk.form.passport.as_passport().name()?.is_single() == true {
    "Read as a single name. If there are more, add them."
  } else {
    "Only one name? Leave either field empty."
  }

  <div class="documents">
    <section class="document ticket" aria-labelledby="booking-heading">
      <h2 id="booking-heading"><Icon name={icons.plane}/>"On the booking"</h2>
      <NameFields
        id="booked"
        owner="Booking"
        typed={desk.form.booked}
        reading={desk.form.booked.as_booking()}
        hint={@booking_hint}
        is_locked={desk.form.lock != :nothing}
        on.edit={desk.enter(:booked(value))}
      />
      if desk.form.lock != :nothing {
        <p class="locked">
          <Icon name={icons.lock}/>
          "{what_is_locked(desk.form)} “New call” starts another booking."
        </p>
      }
    </section>
    <section class="document passport" aria-labelledby="passport-heading">
      <h2 id="passport-heading"><Icon name={icons.globe}/>"In the passport"</h2>
      <NameFields
        id="passport"
        owner="Passport"
        typed={desk.form.passport}
        reading={desk.form.passport.as_passport()}
        hint={@passport_hint}
        on.edit={desk.enter(:passport(value))}
      />
    </section>
  </div>
}

fn what_is_locked(form: Form) -> Str {
  if form.lock != :whole_history {
    "This name is carried over, and can’t be edited. Its history is still to be found."
  } else if form.was_changed == true {
    "This booking has been changed before. Its name and history are carried over, and can’t be edited."
  } else {
    "This name has never been changed. It’s carried over, and can’t be edited."
  }
}

// `id` goes on the first field, so that it can be given the focus.
pub view NameFields(
  id: HtmlName,
  owner: Str,
  typed: Typed,
  reading: Reading,
  hint: Str,
  is_locked: Bool = false,
  on.edit: Entry,
) {
  live complaint = if reading is :unread(problem) { explain(problem) } else { none }

  <div class="name-fields">
    <label>
      "Surname"
      <input
        id={id}
        aria-label="{owner} surname"
        autocomplete="off"
        spellcheck="false"
        readonly={is_locked}
        value={typed.surname}
        on.input={on.edit(:surname(value))}
      />
    </label>
    <label>
      "Given names"
      <input
        aria-label="{owner} given names"
        autocomplete="off"
        spellcheck="false"
        readonly={is_locked}
        value={typed.given}
        on.input={on.edit(:given(value))}
      />
    </label>
    if @complaint is some(complaint) {
      <p class="hint danger" role="alert">{complaint}</p>
    } else {
      <p class="hint">{hint}</p>
    }
  </div>
}

// A name that hasn't been typed yet isn't a mistake.
pub fn explain(problem: Problem) -> Text? {
  match problem {
    :blank => none
    :too_long => "That’s over {max_letters} letters. Type only the name."
    :not_latin(letter) => "A booking can’t hold “{letter}”. Use the Latin spelling at the foot of the passport’s photo page."
    :not_a_letter(symbol) => "“{symbol}” can’t be part of a name."
  }
}
