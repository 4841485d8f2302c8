// Proves what holds over any number of calls about one booking, through the same functions that the
// page calls. Only tests run this.
import ./compare { compare }
import ./form { Form, Input, has_document }
import ./interview { Call, Explanation, Remedy, conduct }
import ./interview_spec { is_only_corrected }
import ./name { Name }
import ./name_list
import ./party { Party }

pub type Event =
  | entered(id: Int, input: Input)
  | partner_flight(Bool)
  | clash(id: Int, other: Int, is_same_date: Bool)
  | add
  | remove(id: Int)
  | paste(Text)
  | next_call

// Returns none if there's a `next_call` where the page doesn't offer one.
pub fn replay(start: Party, events: [Event]) -> Party? {
  // Only the agent can change what the page takes for a traveler's original name, by editing that
  // traveler's own booked name or history, and not once it's locked.
  claim if result is some(end) { keeps_originals(start, end, events) }
  claim if result is some(end) and start.is_locked() {
    every id, _ in end.forms { start.forms.has(id) }
  }

  // No date of birth or document outlasts the caller and the names that it was given for, or counts
  // for another traveler.
  claim if result is some(end) {
    every id, form in end.forms { is_answered_afresh(id, form, events) }
  }

  // Nor does an answer about a clash outlast an edit to either traveler's names.
  claim if result is some(end) { are_clashes_answered_afresh(end, events) }

  // A name is only taken as changed with a document if that traveler showed one.
  claim if result is some(end) { has_own_documents(start, end, events) }

  var party = copy start
  for at, event in events {
    invariant if start.is_locked() {
      party.is_locked() and every id, _ in party.forms { start.forms.has(id) }
    }

    invariant party.next_id >= start.next_id
      or (not start.is_locked() and events[..at].any(is_paste))
    invariant keeps_originals(start, party, events[..at])
    invariant every id, form in party.forms { is_answered_afresh(id, form, events[..at]) }
    invariant are_clashes_answered_afresh(party, events[..at])
    invariant has_own_documents(start, party, events[..at])

    party = try after_event(party, event)
  }

  party
}

fn after_event(before: Party, event: Event) -> Party? {
  claim if result is some(after) and before.is_locked() {
    after.is_locked() and every id, _ in after.forms { before.forms.has(id) }
  }

  // A traveler's history is only changed by editing it, and an id is only reused by a pasted list.
  claim if result is some(after) and (before.is_locked() or not is_paste(event)) {
    after.next_id >= before.next_id and every id, form in after.forms {
      id >= before.next_id
        or (before.forms.get(id) is some(earlier)
          and keeps_original(earlier, form, edits_history(event, id)))
    }
  }

  // Each answer is either this event's, or one that this event gives no cause to forget.
  claim if result is some(after) {
    every id, form in after.forms {
      earlier = if renews(event, id, form) { none } else { before.forms.get(id) }
      (if form.has_same_birth_date is some(is_same) {
        event == Event.entered(id, :same_birth_date(is_same))
          or (earlier is some(it) and it.has_same_birth_date == is_same and it.lock == form.lock)
      })
        and if form.explanation is some(given) {
          event == Event.entered(id, :explanation(given))
            or (earlier is some(it) and it.explanation == given and it.lock == form.lock)
        }
    }
  }

  claim if result is some(after) {
    every pair, answer in after.clashes {
      if answer is some(is_same_date)
          and after.forms.get(pair.0) is some(form)
          and after.forms.get(pair.1) is some(other) {
        event == Event.clash(pair.0, pair.1, is_same_date)
          or (before.clashes.get(pair) == some(answer)
            and before.forms.get(pair.0)?.lock == form.lock
            and not renews(event, pair.0, form)
            and before.forms.get(pair.1)?.lock == other.lock
            and not renews(event, pair.1, other))
      }
    }
  }

  claim if result is some(after) {
    every id, form in after.forms {
      if has_document(form) {
        shows_document(event, id) or (before.forms.get(id) is some(it) and has_document(it))
      }
    }
  }

  var party = copy before
  match event {
    :entered(id, input) => party.enter(id, input)
    :partner_flight(has_one) => party.answer_partner_flight(has_one)
    :clash(id, other, is_same_date) => party.answer_clash(id, other, is_same_date)
    :add => party.add()
    :remove(id) => party.remove(id)
    :paste(text) => party.replace_all(name_list.read(text) catch _ { return before })
    :next_call => return before.next_call()
  }

  party
}

// Whatever the earlier callers typed, answered and got, a traveler only takes a name that's within
// three letters of the one first booked, or else one that's documented. And until they've taken one
// that's documented, they're only left alone for such a name.
pub proof fn small_corrections_never_add_up(start: Party, id: Int, events: [Event]) {
  require not events.any(event => edits_history(event, id))
  claim if start.forms.get(id)?.first_booked()?.as_booking().name() is some(first)
      and replay(start, events) returns some(party)
      and party.call(id) is some(call)
      and conduct(call) returns interview
      and interview.ruling is some(ruling) {
    is_no_transfer(first, call, ruling.remedy)
  }
}

// After a next call, nothing that's typed or pressed makes the count start again.
pub proof fn next_call_keeps_the_count(earlier: Party, id: Int, events: [Event]) {
  claim if earlier.next_call() returns some(start)
      and earlier.forms.get(id)?.first_booked()?.as_booking().name() is some(first)
      and replay(start, events) returns some(party)
      and party.call(id) is some(call)
      and conduct(call) returns interview
      and interview.ruling is some(ruling) {
    call.booking.original() == first and is_no_transfer(first, call, ruling.remedy)
  }

  prove if earlier.next_call() returns some(start) { start.is_locked() }
  prove if earlier.next_call() returns some(start)
      and earlier.forms.get(id)?.first_booked()?.as_booking().name() is some(first)
      and replay(start, events) returns some(party)
      and party.forms.get(id) is some(form) {
    start.forms.has(id)
      and start.forms[id].lock == :whole_history
      and form.first_booked()?.as_booking().name() == first
  }
}

spec fn is_no_transfer(first: Name, call: Call, remedy: Remedy) -> Bool {
  counted = compare(first, call.passport)
  match remedy {
    :refuse(_) | :already_booked(_) => true
    :leave => counted.is_small() or not is_only_corrected(call, first)
    :rearrange | :restore | :respell => counted.is_small() and counted.changes() <= 3
    :rename(reason) => call.answers.explanation == some(Explanation.documented(reason))
      and call.answers.has_same_birth_date == true
      and (reason is not (:marriage | :divorce) or counted.keeps_first_name())
  }
}

spec fn keeps_originals(start: Party, end: Party, events: [Event]) -> Bool {
  every id, before in start.forms {
    if end.forms.get(id) is some(after) {
      keeps_original(before, after, events.any(event => edits_history(event, id)))
    }
  }
}

spec fn keeps_original(before: Form, after: Form, is_edited: Bool) -> Bool {
  is_locked =
    before.lock == :whole_history and before.first_booked()?.as_booking().name() is not none
  (if is_locked or not is_edited { after.first_booked() == before.first_booked() })
    and if is_locked {
      after.lock == :whole_history and (after.was_changed == true or before.was_changed != true)
    }
}

spec fn has_own_documents(start: Party, end: Party, events: [Event]) -> Bool {
  every id, form in end.forms {
    if has_document(form) {
      events.any(event => shows_document(event, id))
        or (start.forms.get(id) is some(it) and has_document(it))
    }
  }
}

fn shows_document(event: Event, id: Int) -> Bool {
  event is :entered(shown, :explanation(:documented(_))) and shown == id
}

fn is_paste(event: Event) -> Bool { event is :paste(_) }

fn edits_history(event: Event, id: Int) -> Bool {
  is_paste(event)
    or (event is :entered(edited, :booked(_) | :was_changed(_) | :original(_)) and edited == id)
}

// An answer was given for this traveler, after every change of caller or of their names. A locked
// name has only been changed by a next call.
spec fn is_answered_afresh(id: Int, form: Form, events: [Event]) -> Bool {
  every at, event in events {
    if renews(event, id, form) {
      (if form.has_same_birth_date is some(is_same) {
        comes_after(events, at, :entered(id, :same_birth_date(is_same)))
      })
        and (if form.explanation is some(given) {
          comes_after(events, at, :entered(id, :explanation(given)))
        })
    }
  }
}

spec fn are_clashes_answered_afresh(party: Party, events: [Event]) -> Bool {
  every pair, answer in party.clashes {
    if answer is some(is_same_date)
        and party.forms.get(pair.0) is some(form)
        and party.forms.get(pair.1) is some(other) {
      every at, event in events {
        if renews(event, pair.0, form) or renews(event, pair.1, other) {
          comes_after(events, at, :clash(pair.0, pair.1, is_same_date))
        }
      }
    }
  }
}

spec fn renews(event: Event, id: Int, form: Form) -> Bool {
  match event {
    :entered(edited, :booked(_)) => edited == id and form.lock == :nothing
    :entered(edited, :passport(_)) => edited == id
    :next_call => true
    else => false
  }
}

spec fn comes_after(events: [Event], at: Int, answer: Event) -> Bool {
  any later, event in events { later > at and event == answer }
}
