// The call that the agent is on. It's never saved or sent, since it holds passport details.
import widgets/toasts
import ./rules/advice { advise }
import ./rules/call_note
import ./rules/form { Form, Input }
import ./rules/interview { conduct }

pub var form = Form {}

pub live call = @form.call()
pub live interview = @call.map(it => conduct(it))

pub live advice = if @call is some(call) and @interview is some(interview) {
  interview.ruling.map(ruling => advise(call, ruling, interview.now))
} else {
  none
}

pub fn enter(input: Input) { @form.enter(input) }

// Puts another call on the desk. One that was in progress can be brought back for a while, and
// so can the one that it then replaces.
pub action start(next: Form, focus: Str) {
  overlap if running

  var cleared = replace(edit @form, next)
  Window.focus(focus)
  while cleared != Form {} {
    if not await toasts.show_with_button("The last call was cleared.", "Undo") { return }
    cleared = replace(edit @form, cleared)
  }
}

pub fn take_next_call_on_booking() { start(@form.next_call() else return, "passport") }

pub action copy_note() {
  skip if running

  note = call_note.write(@call else return, @interview else return, @advice else return)
  if await Clipboard.write(note) {
    toasts.show("The note is copied.", kind: :success)
  } else {
    toasts.show("This browser wouldn’t copy the note.", kind: :error)
  }
}
