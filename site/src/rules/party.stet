// Everybody on one booking, and the answers that are about more than one of them.
import ./booking { Booking }
import ./compare { is_match }
import ./form { Form, Input, Typed, has_document, is_carried, refuses }
import ./interview {
  Answers, Call, Clash, Companion, Interview, Question, Ruling, conduct, history_still_to_ask,
}
import ./name { Name }
import ./policy { max_travelers }

pub type Party {
  // Each traveler's form by their id, in the booking's order.
  pub readonly forms: Map<Int, Form>,
  pub readonly has_partner_flight: Bool? = none,
  // This has (a, b) if a's passport fits b, with the answer to whether b is booked with its date of
  // birth. Comparing every pair on each keystroke would be too slow.
  pub readonly clashes: Map<(Int, Int), Bool?> = Map(),
  pub readonly next_id: Int,
}
  claim 1 <= @forms.size <= max_travelers
  // No id is used twice, so nobody inherits what was said about a traveler who was removed.
  claim every id, _ in @forms { id < @next_id }
  claim has_every_clash(@forms, @clashes)

// How far one traveler has got. There's no call or interview until both names can be read.
pub data Traveler { key id: Int, number: Int, form: Form, call: Call?, interview: Interview? }

pub fn Party.of(forms: [Form]) -> Party {
  require 1 <= forms.size <= max_travelers
  claim every _, form in result.forms { forms.has(form) }
  claim is_unanswered(result.clashes)

  var by_id = Map<Int, Form>()
  for id, form in forms {
    invariant by_id.size == id and every key, it in by_id { 0 <= key < id and it == forms[key] }

    by_id[id] = form
  }

  Party { clashes: all_clashes(by_id), forms: by_id, next_id: forms.size }
}

// Whether a passport counts no letters against another traveler's booked name, or against their
// passport written as a booking.
pub fn fits(passport: Typed, their_booking: Typed, their_passport: Typed) -> Bool {
  name = passport.as_passport().name() else return false
  (their_booking.as_booking() is :read(booked) and is_match(booked, name))
    or (their_passport.as_booking() is :read(written) and is_match(written, name))
}

// Checks one traveler against each of the others, both ways, and forgets those pairs' answers.
fn find_clashes(forms: Map<Int, Form>, id: Int, edit clashes: Map<(Int, Int), Bool?>) {
  require forms.has(id)
  claim every other_id, _ in forms {
    other_id == id
      or (is_noted(forms, clashes, id, other_id) and is_noted(forms, clashes, other_id, id))
  }

  claim every pair: (Int, Int) {
    if pair.0 == id or pair.1 == id {
      clashes.get(pair) is none | some(none)
    } else {
      clashes.get(pair) == (old clashes).get(pair)
    }
  }

  form = forms[id]
  clashes.retain((pair, _) => pair.0 != id and pair.1 != id)
  for other_id, other in forms {
    invariant every done, _ in forms {
      if done != id and not _rest.has(done) {
        is_noted(forms, clashes, id, done) and is_noted(forms, clashes, done, id)
      } else {
        not clashes.has((id, done)) and not clashes.has((done, id))
      }
    }

    if other_id == id { continue }
    if fits(form.passport, other.booked, other.passport) { clashes[(id, other_id)] = none }
    if fits(other.passport, form.booked, form.passport) { clashes[(other_id, id)] = none }
  }
}

fn all_clashes(forms: Map<Int, Form>) -> Map<(Int, Int), Bool?> {
  claim has_every_clash(forms, result) and is_unanswered(result)

  var clashes = Map<(Int, Int), Bool?>()
  for id, _ in forms {
    invariant is_unanswered(clashes) and every done, _ in forms {
      _rest.has(done)
        or every other, _ in forms { done == other or is_noted(forms, clashes, done, other) }
    }

    find_clashes(forms, id, edit clashes)
  }

  clashes
}

pub fn Party.blank() -> Party { Party.of([Form {}]) }

pub fn Party.is_blank(self) -> Bool { @forms.values() == [Form {}] }

// After a next call, the travelers are the ones that were carried over.
pub fn Party.is_locked(self) -> Bool { @forms.any((_, form) => form.lock != :nothing) }

pub fn Party.can_add(self) -> Bool { @forms.size < max_travelers and not @is_locked() }

pub fn Party.can_remove(self) -> Bool { @forms.size > 1 and not @is_locked() }

pub fn Party.has_several(self) -> Bool { @forms.count((_, form) => not form.is_empty()) > 1 }

pub fn Party.add(edit self) {
  claim every id, form in old @forms { @forms.get(id) == form }

  if not @can_add() { return }
  @forms[@next_id] = Form {}
  find_clashes(@forms, @next_id, edit @clashes)
  @next_id += 1
}

pub fn Party.remove(edit self, id: Int) {
  claim every other, form in @forms { (old @forms).get(other) == form }

  if @can_remove() { @forms.retain((other, _) => other != id) }
}

// Every answer goes with the travelers, since the list may be another booking's.
pub fn Party.replace_all(edit self, names: [Typed]) {
  require 1 <= names.size <= max_travelers

  if not @is_locked() { self = Party.of(names.map(booked => Form { booked })) }
}

pub fn Party.enter(edit self, id: Int, input: Input) {
  // What's typed or answered about one traveler never reaches another's form.
  claim every other: Int { other == id or @forms.get(other) == (old @forms).get(other) }
  claim if input is :booked(_) and @forms.keys() == [id] and not old @is_locked() {
    @has_partner_flight is none
  }

  if not @forms.has(id) or refuses(@forms[id].lock, input) { return }
  @forms[id].enter(input)
  if input is :booked(_) | :passport(_) { find_clashes(@forms, id, edit @clashes) }

  // With nobody else on it, a new booked name may be another booking.
  if input is :booked(_) and @forms.all((other, form) => other == id or form.is_empty()) {
    @has_partner_flight = none
  }
}

pub fn Party.answer_partner_flight(edit self, has_one: Bool) { @has_partner_flight = has_one }

// Says whether `other` is booked with the date of birth in the passport that's typed for `id`.
pub fn Party.answer_clash(edit self, id: Int, other: Int, is_same_date: Bool) {
  if @clashes.has((id, other)) { @clashes[(id, other)] = is_same_date }
}

// Returns none until both of this traveler's names can be read.
pub fn Party.call(self, id: Int) -> Call? {
  // A traveler's history, document and date of birth are their own.
  claim if result is some(call) {
    @forms.get(id) is some(form)
      and call.booking.original() == form.first_booked()?.as_booking().name()
      and call.booking.last_change == form.last_change
      and call.answers.explanation == form.explanation
      and call.answers.has_same_birth_date == form.has_same_birth_date
      and call.answers.has_partner_flight == @has_partner_flight
  }

  // Nobody whom the passport fits is missed, and nor is a name that can't be read.
  claim if result is some(call) {
    every other_id, other in @forms {
      other_id == id
        or ((if other.lacks_booked_name() { call.unread is not none })
          and if fits(@forms[id].passport, other.booked, other.passport) {
            any clash in call.clashes { some(clash.is_same_date) == @clashes.get((id, other_id)) }
          })
    }
  }

  form = try @forms.get(id)
  others = @forms.keys().filter(other => other != id)
  Call {
    booking: Booking {
      name: try form.booked.as_booking().name(),
      history: form.history(),
      last_change: form.last_change,
    },
    passport: try form.passport.as_passport().name(),
    answers: Answers {
      explanation: form.explanation,
      has_same_birth_date: form.has_same_birth_date,
      has_partner_flight: @has_partner_flight,
    },
    clashes: @clashes_of(id),
    unread: others
      .first_where(other => @forms[other].lacks_booked_name())
      .map(it => @companion(it)),
  }
}

// These are in the booking's order.
fn Party.clashes_of(self, id: Int) -> List<Clash> {
  claim every other, _ in @forms {
    if @clashes.get((id, other)) is some(answer) {
      any clash in result { clash.is_same_date == answer }
    }
  }

  var found = List<Clash>()
  for other, _ in @forms {
    is_same_date = @clashes.get((id, other)) else continue
    found.push(Clash { companion: @companion(other), is_same_date })
  }

  found
}

fn Party.companion(self, id: Int) -> Companion {
  Companion { id, number: @number(id), label: @forms[id].label() }
}

fn Party.number(self, id: Int) -> Int { (@forms.position(id) else panic("not on the booking")) + 1 }

pub fn Party.travelers(self) -> List<Traveler> {
  claim result.size == @forms.size and every id, _ in @forms {
    any it in result { it.id == id }
  }

  claim every it in result {
    @forms.get(it.id) == it.form
      and it.call == @call(it.id)
      and it.interview == it.call.map(call => conduct(call))
  }

  claim every it in result { is_renamed_on_own_document(it) }

  @forms.map((id, form) => {
    call = @call(id)
    Traveler { id, number: @number(id), form, call, interview: call.map(it => conduct(it)) }
  })
}

pub fn Party.first_id(self) -> Int { @forms.key_at(0) }

pub fn Traveler.ruling(self) -> Ruling? { @interview?.ruling }

// The questions to show. A history that has been answered stays among them even if the outcome
// doesn't rest on it, so that it can be mended or taken back.
pub fn Traveler.questions(self) -> List<Question> {
  claim if @form.was_changed is some(was_changed) and @form.lock != :whole_history {
    result.has(:earlier_changes) and (result.has(:original_name) or not was_changed)
  }

  claim if @interview is some(interview) {
    every question in interview.asked { result.has(question) }
  }

  was_changed = @form.was_changed else return @interview?.asked else []
  if @interview is some(interview) { return interview.asked_with_history(was_changed) }
  if @form.lock == :whole_history { [] } else { history_still_to_ask(was_changed, []) }
}

pub fn Traveler.is_checked(self) -> Bool { not @form.passport.is_blank() }

pub fn Traveler.is_waiting(self) -> Bool { @is_checked() and @ruling() is none }

// Returns the name to enter, if this call changes it.
pub fn Traveler.new_name(self) -> Name? {
  ruling = try @ruling()
  if ruling.remedy.change() is none { none } else { ruling.ticket }
}

fn Traveler.next_form(self) -> Form {
  proved require is_renamed_on_own_document(self)
  claim is_carried(result, @form) and if has_document(result) { has_document(@form) }

  ruling = @ruling() else return @form.carried()
  change = ruling.remedy.change() else return @form.carried()
  @form.carried_as(ruling.ticket, change)
}

pub fn is_settled(travelers: [Traveler]) -> Bool {
  travelers.any(it => it.ruling() is not none) and not travelers.any(it => it.is_waiting())
}

pub fn offers_next_call(travelers: [Traveler]) -> Bool {
  is_settled(travelers) and travelers.any(it => it.new_name() is not none)
}

// Returns the party for the next call about this booking, if this call is over and changes a name.
pub fn Party.next_call(self) -> Party? {
  claim if result is some(next) {
    next.has_partner_flight == @has_partner_flight
      and next.next_id == @next_id
      and is_unanswered(next.clashes)
      and every id, form in next.forms {
        @forms.get(id) is some(before)
          and is_carried(form, before)
          and if has_document(form) { has_document(before) }
      }
  }

  claim if result is some(next) {
    every id, form in @forms { form.is_empty() or next.forms.has(id) }
  }

  travelers = @travelers()
  if not offers_next_call(travelers) { return none }

  prove any it in travelers { not it.form.is_empty() }
  var forms = Map<Int, Form>()
  for at, traveler in travelers {
    invariant forms.size <= at and every id, form in forms {
      @forms.get(id) is some(before)
        and is_carried(form, before)
        and if has_document(form) { has_document(before) }
    }

    invariant every done in travelers[..at] {
      done.form.is_empty() or (forms.has(done.id) and forms.size > 0)
    }

    if not traveler.form.is_empty() { forms[traveler.id] = traveler.next_form() }
  }

  Party {
    clashes: all_clashes(forms),
    forms,
    has_partner_flight: @has_partner_flight,
    next_id: @next_id,
  }
}

// The rest of this file is for the claims, and is never run.

spec fn has_every_clash(forms: Map<Int, Form>, clashes: Map<(Int, Int), Bool?>) -> Bool {
  every id, _ in forms {
    every other, _ in forms { id == other or is_noted(forms, clashes, id, other) }
  }
}

spec fn is_noted(
  forms: Map<Int, Form>,
  clashes: Map<(Int, Int), Bool?>,
  id: Int,
  other: Int,
) -> Bool {
  clashes.has((id, other)) == fits(forms[id].passport, forms[other].booked, forms[other].passport)
}

pub spec fn is_unanswered(clashes: Map<(Int, Int), Bool?>) -> Bool {
  every _, answer in clashes { answer is none }
}

spec fn is_renamed_on_own_document(traveler: Traveler) -> Bool {
  traveler.ruling()?.remedy is not some(:rename(_))
    or traveler.form.explanation is some(:documented(_))
}

// A passport never gets a name changed, or a new booking offered, while it fits another traveler
// who may have its date of birth.
pub proof fn one_passport_one_seat(party: Party, id: Int) {
  claim if party.call(id) returns some(call)
      and conduct(call) returns interview
      and interview.ruling is some(ruling)
      and ruling.remedy is not (:leave | :already_booked(_)) {
    every other_id, other in party.forms {
      other_id == id
        or (not other.lacks_booked_name()
          and if fits(party.forms[id].passport, other.booked, other.passport) {
            party.clashes.get((id, other_id)) == some(some(false))
          })
    }
  }
}
