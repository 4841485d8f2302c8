// Proves what holds over any number of calls about one booking, through the same functions that the
// page calls. Only tests run this.
import ./compare { compare }
import ./form { Form, Input }
import ./interview { Call, Explanation, Remedy, conduct }
import ./name { Name }

pub type Event = entered(Input) | next_call

// Returns none if there's a `next_call` where the page doesn't offer one.
pub fn replay(start: Form, events: [Event]) -> Form? {
  // Only the agent can change what the page takes for the original name, and not once it's locked.
  claim if result is some(end)
      and start.first_booked() is some(first)
      and not events.any(edits_history) {
    end.first_booked() == first
  }

  claim if result is some(end) and start.is_locked and start.was_changed == true {
    end.is_locked and end.was_changed == true and end.original == start.original
  }

  // No date of birth or document outlasts the caller and the names that it was given for.
  claim if result is some(end) { is_answered_afresh(end, events) }

  var form = copy start
  for event in events {
    match event {
      :entered(input) => form.enter(input)
      :next_call => form = try form.next_call()
    }
  }

  form
}

// Whatever the earlier callers typed, answered and got, the booking only takes a name that's within
// three letters of the one first booked, or else one that's documented. And until it has taken one
// that's further off, it's only left alone for such a name.
pub proof fn small_corrections_never_add_up(start: Form, events: [Event]) {
  require not events.any(edits_history)
  claim if start.first_booked()?.as_booking().name() is some(first)
      and replay(start, events) returns some(form)
      and form.call() is some(call)
      and conduct(call) returns interview
      and interview.ruling is some(ruling) {
    is_no_transfer(first, call, ruling.remedy)
  }
}

// After a next call, nothing that's typed or pressed makes the count start again.
pub proof fn next_call_keeps_the_count(earlier: Form, events: [Event]) {
  claim if earlier.next_call() returns some(start)
      and earlier.first_booked()?.as_booking().name() is some(first)
      and replay(start, events) returns some(form)
      and form.call() is some(call)
      and conduct(call) returns interview
      and interview.ruling is some(ruling) {
    call.booking.history == :changed(first) and is_no_transfer(first, call, ruling.remedy)
  }
}

spec fn is_no_transfer(first: Name, call: Call, remedy: Remedy) -> Bool {
  counted = compare(first, call.passport)
  match remedy {
    :refuse(_) => true
    :leave => counted.is_small()
      or not (call.booking.name.as_passport() is some(present)
        and compare(first, present).is_small())
    :rearrange | :restore | :respell => counted.is_small() and counted.changes() <= 3
    :rename(reason) => call.answers.explanation == some(Explanation.documented(reason))
      and call.answers.has_same_birth_date == true
      and (reason is not (:marriage | :divorce) or counted.keeps_first_name())
  }
}

fn edits_history(event: Event) -> Bool {
  event is :entered(:booked(_) | :was_changed(_) | :original(_))
}

// An answer about the traveler was given after every change of caller or of name. A locked
// booking's name has only been changed by a next call.
spec fn is_answered_afresh(form: Form, events: [Event]) -> Bool {
  every at, event in events {
    is_new_booking = event is :entered(:booked(_)) and not form.is_locked
    if is_new_booking or event is :next_call | :entered(:passport(_)) {
      (if form.answers.has_same_birth_date is some(is_same) {
        comes_after(events, at, :same_birth_date(is_same))
      })
        and (if form.answers.explanation is some(given) {
          comes_after(events, at, :explanation(given))
        })
    }
  }
}

spec fn comes_after(events: [Event], at: Int, input: Input) -> Bool {
  any later, event in events { later > at and event == Event.entered(input) }
}
