// The call that the agent is on. It's never saved or sent, since it holds passport details.
import widgets/toasts
import ./rules/advice { advise }
import ./rules/call_note
import ./rules/form { Input }
import ./rules/party { Party }

pub var party = Party.blank()

pub live travelers = @party.travelers()
pub live chosen = @travelers[0]
pub live form = @chosen.form
pub live call = @chosen.call
pub live interview = @chosen.interview

pub live advice = if @call is some(call) and @interview is some(interview) {
  interview.ruling.map(ruling => advise(call, ruling, interview.now))
} else {
  none
}

pub fn enter(input: Input) { @party.enter(@chosen.id, input) }

pub fn answer_partner_flight(has_one: Bool) { @party.answer_partner_flight(has_one) }

// Puts another call on the desk. One that was in progress can be brought back for a while, and
// so can the one that it then replaces.
pub action start(next: Party, focus: Str) {
  overlap if running

  var cleared = replace(edit @party, next)
  Window.focus(focus)
  while not cleared.is_blank() {
    if not await toasts.show_with_button("The last call was cleared.", "Undo") { return }
    cleared = replace(edit @party, cleared)
  }
}

pub fn take_next_call_on_booking() { start(@party.next_call() else return, "passport") }

pub action copy_note() {
  skip if running

  note = call_note.write(@call else return, @interview else return, @advice else return)
  if await Clipboard.write(note) {
    toasts.show("The note is copied.", kind: :success)
  } else {
    toasts.show("This browser wouldn’t copy the note.", kind: :error)
  }
}
