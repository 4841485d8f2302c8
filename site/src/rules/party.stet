// Everybody on one booking, and the answers that are about more than one of them.
import ./booking { Booking }
import ./compare { is_match }
import ./form { Form, Input, Typed, refuses }
import ./interview { Answers, Call, Clash, Companion, Interview, Ruling, conduct }
import ./name { Name }
import ./policy { max_travelers }

pub type Party {
  // Each traveler's form by their id, in the booking's order.
  pub readonly forms: Map<Int, Form>,
  pub readonly has_partner_flight: Bool? = none,
  // This has (a, b) if a's passport fits b, with the answer to whether b is booked with its date of
  // birth. Comparing every pair on each keystroke would be too slow.
  pub readonly clashes: Map<(Int, Int), Bool?> = Map(),
  pub readonly next_id: Int,
}
  claim 1 <= @forms.size <= max_travelers
  // No id is used twice, so nobody inherits what was said about a traveler who was removed.
  claim every id, _ in @forms { id < @next_id }
  claim every id, form in @forms {
    every other_id, other in @forms {
      id == other_id
        or @clashes.has((id, other_id)) == fits(form.passport, other.booked, other.passport)
    }
  }

// How far one traveler has got. There's no call or interview until both names can be read.
pub data Traveler { key id: Int, number: Int, form: Form, call: Call?, interview: Interview? }

pub fn Party.of(forms: [Form]) -> Party {
  require 1 <= forms.size <= max_travelers

  var by_id = Map<Int, Form>(), clashes = Map<(Int, Int), Bool?>()
  for id, form in forms {
    by_id[id] = form
    find_clashes(by_id, id, edit clashes)
  }

  Party { forms: by_id, clashes, next_id: forms.size }
}

// Whether a passport counts no letters against another traveler's booked name, or against their
// passport written as a booking.
pub fn fits(passport: Typed, their_booking: Typed, their_passport: Typed) -> Bool {
  name = passport.as_passport().name() else return false
  (their_booking.as_booking() is :read(booked) and is_match(booked, name))
    or (their_passport.as_booking() is :read(written) and is_match(written, name))
}

// Checks one traveler against each of the others, both ways, and forgets those pairs' answers.
fn find_clashes(forms: Map<Int, Form>, id: Int, edit clashes: Map<(Int, Int), Bool?>) {
  form = forms[id]
  clashes.retain((pair, _) => pair.0 != id and pair.1 != id)
  for other_id, other in forms {
    if other_id == id { continue }
    if fits(form.passport, other.booked, other.passport) { clashes[(id, other_id)] = none }
    if fits(other.passport, form.booked, form.passport) { clashes[(other_id, id)] = none }
  }
}

pub fn Party.blank() -> Party { Party.of([Form {}]) }

pub fn Party.is_blank(self) -> Bool { @forms.values() == [Form {}] }

// After a next call, the travelers are the ones that were carried over.
pub fn Party.is_locked(self) -> Bool { @forms.any((_, form) => form.lock != :nothing) }

pub fn Party.can_add(self) -> Bool { @forms.size < max_travelers and not @is_locked() }

pub fn Party.can_remove(self) -> Bool { @forms.size > 1 and not @is_locked() }

pub fn Party.has_several(self) -> Bool { @forms.count((_, form) => not form.is_empty()) > 1 }

pub fn Party.add(edit self) {
  claim every id, form in old @forms { @forms.get(id) == form }

  if not @can_add() { return }
  @forms[@next_id] = Form {}
  find_clashes(@forms, @next_id, edit @clashes)
  @next_id += 1
}

pub fn Party.remove(edit self, id: Int) {
  claim every other, form in @forms { (old @forms).get(other) == form }

  if @can_remove() { @forms.retain((other, _) => other != id) }
}

// Every answer goes with the travelers, since the list may be another booking's.
pub fn Party.replace_all(edit self, names: [Typed]) {
  require 1 <= names.size <= max_travelers

  if not @is_locked() { self = Party.of(names.map(booked => Form { booked })) }
}

pub fn Party.enter(edit self, id: Int, input: Input) {
  // What's typed or answered about one traveler never reaches another's form.
  claim every other: Int { other == id or @forms.get(other) == (old @forms).get(other) }

  if not @forms.has(id) or refuses(@forms[id].lock, input) { return }
  @forms[id].enter(input)
  if input is :booked(_) | :passport(_) { find_clashes(@forms, id, edit @clashes) }

  // With nobody else on it, a new booked name may be another booking.
  if input is :booked(_) and @forms.all((other, form) => other == id or form.is_empty()) {
    @has_partner_flight = none
  }
}

pub fn Party.answer_partner_flight(edit self, has_one: Bool) { @has_partner_flight = has_one }

// Says whether `other` is booked with the date of birth in the passport that's typed for `id`.
pub fn Party.answer_clash(edit self, id: Int, other: Int, is_same_date: Bool) {
  if @clashes.has((id, other)) { @clashes[(id, other)] = is_same_date }
}

// Returns none until both of this traveler's names can be read.
pub fn Party.call(self, id: Int) -> Call? {
  // A traveler's history, document and date of birth are their own.
  claim if result is some(call) {
    @forms.get(id) is some(form)
      and call.booking.original() == form.first_booked()?.as_booking().name()
      and call.answers.explanation == form.explanation
      and call.answers.has_same_birth_date == form.has_same_birth_date
  }

  form = try @forms.get(id)
  others = @forms.keys().filter(other => other != id)
  Call {
    booking: Booking { name: try form.booked.as_booking().name(), history: form.history() },
    passport: try form.passport.as_passport().name(),
    answers: Answers {
      explanation: form.explanation,
      has_same_birth_date: form.has_same_birth_date,
      has_partner_flight: @has_partner_flight,
    },
    clashes: others.filter_map(other => {
      is_same_date = try @clashes.get((id, other))
      Clash { companion: @companion(other), is_same_date }
    }),
    unread: others
      .first_where(other => @forms[other].lacks_booked_name())
      .map(it => @companion(it)),
  }
}

fn Party.companion(self, id: Int) -> Companion {
  Companion { id, number: @number(id), label: @forms[id].label() }
}

fn Party.number(self, id: Int) -> Int { (@forms.position(id) else panic("not on the booking")) + 1 }

pub fn Party.travelers(self) -> List<Traveler> {
  @forms.map((id, form) => {
    call = @call(id)
    Traveler { id, number: @number(id), form, call, interview: call.map(it => conduct(it)) }
  })
}

pub fn Party.first_id(self) -> Int { @forms.key_at(0) }

pub fn Traveler.ruling(self) -> Ruling? { @interview?.ruling }

pub fn Traveler.is_checked(self) -> Bool { not @form.passport.is_blank() }

pub fn Traveler.is_waiting(self) -> Bool { @is_checked() and @ruling() is none }

// Returns the name to enter, if this call changes it.
pub fn Traveler.new_name(self) -> Name? {
  ruling = try @ruling()
  if ruling.remedy.changes_booking() { ruling.ticket } else { none }
}

pub fn is_settled(travelers: [Traveler]) -> Bool {
  travelers.any(it => it.ruling() is not none) and not travelers.any(it => it.is_waiting())
}

pub fn offers_next_call(travelers: [Traveler]) -> Bool {
  is_settled(travelers) and travelers.any(it => it.new_name() is not none)
}

// Returns the party for the next call about this booking, if this call is over and changes a name.
pub fn Party.next_call(self) -> Party? {
  travelers = @travelers()
  if not offers_next_call(travelers) { return none }

  var forms = Map<Int, Form>()
  for traveler in travelers {
    if not traveler.form.is_empty() {
      forms[traveler.id] = traveler.form.carried(traveler.new_name())
    }
  }

  Party { forms, has_partner_flight: @has_partner_flight, next_id: @next_id }
}
