// The call that the agent is on. It's never saved or sent, since it holds passport details.
import widgets/toasts
import ./rules/advice { advice_for }
import ./rules/call_note
import ./rules/form { Input, Typed }
import ./rules/party { Party }

pub var party = Party.blank()
var chosen_id = 0

pub live travelers = @party.travelers()

pub live has_several = @party.has_several()

pub live chosen =
  @travelers.first_where(it => it.id == @chosen_id) else panic("the chosen traveler has gone")

pub live form = @chosen.form
pub live interview = @chosen.interview
pub live questions = @chosen.questions()
pub live advice = advice_for(@chosen, @has_several)

pub fn enter(input: Input) { @party.enter(@chosen_id, input) }

pub fn answer_partner_flight(has_one: Bool) { @party.answer_partner_flight(has_one) }

pub fn answer_clash(other: Int, is_same_date: Bool) {
  @party.answer_clash(@chosen_id, other, is_same_date)
}

pub fn choose(id: Int) { @chosen_id = id }

pub fn choose_next() {
  @chosen_id = (@travelers.get(@chosen.number) else return).id
  Window.focus("passport")
}

pub fn add_traveler() {
  if not @party.can_add() { return }
  @chosen_id = @party.next_id
  @party.add()
  Window.focus("booked")
}

// The traveler who moves up is chosen next, or else the last one.
pub fn remove_traveler() {
  if not @party.can_remove() { return }
  var rest = copy @party
  rest.remove(@chosen_id)
  place = min(@chosen.number, rest.forms.size) - 1
  notice = "Traveler {@chosen.number} was removed. Undo brings back the call as it was, with {@form.label()}."
  swap_in(rest, rest.forms.key_at(place), notice)
  Window.focus_match("[role=tab]", place)
}

pub fn replace_travelers(names: [Typed]) {
  var next = copy @party
  next.replace_all(names)
  start(next, "passport", news: "The travelers were replaced.")
}

// Puts another call on the desk. `news` says what became of the one in progress.
pub fn start(next: Party, focus: Str, news: Str = "The last call was cleared.") {
  swap_in(next, next.first_id(), "{news} Undo brings back {described(@party)}.")
  Window.focus(focus)
}

// A call that was in progress can be brought back for a while, and so can the one that it then
// replaces.
action swap_in(next: Party, id: Int, notice: Text) {
  overlap if running

  var cleared = replace(edit @party, next)
  var cleared_id = replace(edit @chosen_id, id)
  var words = notice
  while not cleared.is_blank() {
    if not await toasts.show_with_button(words, "Undo") { return }
    cleared = replace(edit @party, cleared)
    cleared_id = replace(edit @chosen_id, cleared_id)
    words = "That was undone. Undo brings back {described(cleared)}."
  }
}

fn described(party: Party) -> Text {
  kind = if party.is_locked() { "locked call" } else { "call" }
  leader = party.forms.value_at(0)
  first: Text = if leader.booked.is_blank() { "an unnamed traveler" } else { leader.label() }
  if party.forms.size == 1 { return "the {kind} for {first}" }
  "the {kind} for {first} and {(party.forms.size - 1).with_noun("other", "others")}"
}

pub fn take_next_call_on_booking() {
  start(@party.next_call() else return, "passport", news: "The next call has begun.")
}

pub action copy_note() {
  skip if running

  note = call_note.write(@travelers, @has_several) else return
  if await Clipboard.write(note) {
    toasts.show("The note is copied.", kind: :success)
  } else {
    toasts.show("This browser wouldn’t copy the note.", kind: :error)
  }
}
