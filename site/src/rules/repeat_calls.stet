// Proves what holds over any number of calls about one booking, through the same functions that the
// page calls. Only tests run this.
import ./compare { compare }
import ./form { Form, Input }
import ./interview { Call, Explanation, Remedy, conduct }
import ./name { Name }
import ./name_list
import ./party { Party }

pub type Event =
  | entered(id: Int, input: Input)
  | partner_flight(Bool)
  | clash(id: Int, other: Int, is_same_date: Bool)
  | add
  | remove(id: Int)
  | paste(Text)
  | next_call

// Returns none if there's a `next_call` where the page doesn't offer one.
pub fn replay(start: Party, events: [Event]) -> Party? {
  // Only the agent can change what the page takes for a traveler's original name, by editing that
  // traveler's own booked name or history, and not once it's locked.
  claim if result is some(end) { keeps_originals(start, end, events) }

  // No date of birth or document outlasts the caller and the names that it was given for, or counts
  // for another traveler.
  claim if result is some(end) {
    every id, form in end.forms { is_answered_afresh(id, form, events) }
  }

  var party = copy start
  for event in events {
    match event {
      :entered(id, input) => party.enter(id, input)
      :partner_flight(has_one) => party.answer_partner_flight(has_one)
      :clash(id, other, is_same_date) => party.answer_clash(id, other, is_same_date)
      :add => party.add()
      :remove(id) => party.remove(id)
      :paste(text) => party.replace_all(name_list.read(text) catch _ { continue })
      :next_call => party = try party.next_call()
    }
  }

  party
}

// Whatever the earlier callers typed, answered and got, a traveler only takes a name that's within
// three letters of the one first booked, or else one that's documented. And until they've taken one
// that's further off, they're only left alone for such a name.
pub proof fn small_corrections_never_add_up(start: Party, id: Int, events: [Event]) {
  require not events.any(event => edits_history(event, id))
  claim if start.forms.get(id)?.first_booked()?.as_booking().name() is some(first)
      and replay(start, events) returns some(party)
      and party.call(id) is some(call)
      and conduct(call) returns interview
      and interview.ruling is some(ruling) {
    is_no_transfer(first, call, ruling.remedy)
  }
}

// After a next call, nothing that's typed or pressed makes the count start again.
pub proof fn next_call_keeps_the_count(earlier: Party, id: Int, events: [Event]) {
  claim if earlier.next_call() returns some(start)
      and earlier.forms.get(id)?.first_booked()?.as_booking().name() is some(first)
      and replay(start, events) returns some(party)
      and party.call(id) is some(call)
      and conduct(call) returns interview
      and interview.ruling is some(ruling) {
    call.booking.original() == first and is_no_transfer(first, call, ruling.remedy)
  }
}

spec fn is_no_transfer(first: Name, call: Call, remedy: Remedy) -> Bool {
  counted = compare(first, call.passport)
  match remedy {
    :refuse(_) | :already_booked(_) => true
    :leave => counted.is_small()
      or not (call.booking.name.as_passport() is some(present)
        and compare(first, present).is_small())
    :rearrange | :restore | :respell => counted.is_small() and counted.changes() <= 3
    :rename(reason) => call.answers.explanation == some(Explanation.documented(reason))
      and call.answers.has_same_birth_date == true
      and (reason is not (:marriage | :divorce) or counted.keeps_first_name())
  }
}

spec fn keeps_originals(start: Party, end: Party, events: [Event]) -> Bool {
  every id, before in start.forms {
    is_kept = before.lock == :whole_history or not events.any(event => edits_history(event, id))
    if is_kept and end.forms.get(id) is some(after) {
      after.first_booked() == before.first_booked()
    }
  }
}

fn edits_history(event: Event, id: Int) -> Bool {
  event is :paste(_)
    or (event is :entered(edited, :booked(_) | :was_changed(_) | :original(_)) and edited == id)
}

// An answer was given for this traveler, after every change of caller or of their names. A locked
// name has only been changed by a next call.
spec fn is_answered_afresh(id: Int, form: Form, events: [Event]) -> Bool {
  every at, event in events {
    if renews(event, id, form) {
      (if form.has_same_birth_date is some(is_same) {
        comes_after(events, at, id, :same_birth_date(is_same))
      })
        and (if form.explanation is some(given) {
          comes_after(events, at, id, :explanation(given))
        })
    }
  }
}

spec fn renews(event: Event, id: Int, form: Form) -> Bool {
  match event {
    :entered(edited, :booked(_)) => edited == id and form.lock == :nothing
    :entered(edited, :passport(_)) => edited == id
    :next_call => true
    else => false
  }
}

spec fn comes_after(events: [Event], at: Int, id: Int, input: Input) -> Bool {
  any later, event in events { later > at and event == Event.entered(id, input) }
}
