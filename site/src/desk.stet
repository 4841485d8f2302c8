// The call that the agent is on. It's never saved or sent, since it holds passport details.
import widgets/toasts
import ./rules/advice { advise }
import ./rules/call_note
import ./rules/form { Entry, Form }
import ./rules/interview { Explanation, conduct }

pub var form = Form {}

pub live call = @form.call()
pub live interview = @call.map(it => conduct(it))

pub live advice = if @call is some(call) and @interview is some(interview) {
  interview.ruling.map(ruling => advise(call, ruling, interview.now))
} else {
  none
}

pub fn set_booked(entry: Entry) { @form.set_booked(entry) }

pub fn set_passport(entry: Entry) { @form.set_passport(entry) }

pub fn set_was_changed(was_changed: Bool) { @form.set_was_changed(was_changed) }

pub fn set_original(entry: Entry) { @form.set_original(entry) }

pub fn explain(explanation: Explanation) { @form.answers.explanation = explanation }

pub fn set_same_birth_date(is_same: Bool) { @form.answers.has_same_birth_date = is_same }

pub fn set_partner_flight(has_one: Bool) { @form.answers.has_partner_flight = has_one }

// Puts another call on the desk. One that was in progress can be brought back for a while.
pub action start(next: Form, focus: Str) {
  overlap if running

  previous = replace(edit @form, next)
  Window.focus(focus)
  if previous == Form {} { return }
  if await toasts.show_with_button("The last call was cleared.", "Undo") { @form = previous }
}

pub fn take_next_call_on_booking() {
  start(@form.after(@interview?.ruling else return) else return, "passport")
}

pub action copy_note() {
  skip if running

  note = call_note.write(@call else return, @interview else return, @advice else return)
  if await Clipboard.write(note) {
    toasts.show("The note is copied.", kind: :success)
  } else {
    toasts.show("This browser wouldn’t copy the note.", kind: :error)
  }
}
