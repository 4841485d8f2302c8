import ./booking_system { FamiliarPerson, Habits }
import ./compare { compare }
import ./form { Lock }
import ./helpers
import ./interview { Remedy }

fn traveler(booked: Str, passport: Str = "", was_changed: Bool? = none) -> Form {
  Form { booked: Typed { surname: booked }, passport: Typed { surname: passport }, was_changed }
}

// Returns a party whose first traveler is corrected, and has nothing left to answer.
fn corrected_with(others: [Form]) -> Party {
  var party = Party.of([traveler("HALL/DANIEL", "Hall/Danila", was_changed: false)] + others)
  party.enter(0, :same_birth_date(true))
  party.answer_partner_flight(true)
  party
}

test "a booking holds one to nine travelers" {
  var party = Party.blank()
  party.remove(0)
  expect party.forms.size == 1
  for _ in 0..10 { party.add() }
  expect party.forms.size == 9
  party.remove(3)
  party.add()
  expect party.travelers().map(it => (it.id, it.number))
    == [(0, 1), (1, 2), (2, 3), (4, 4), (5, 5), (6, 6), (7, 7), (8, 8), (9, 9)]
}

test "editing a booked name only forgets the partner answer if nobody else is on the booking" {
  (others, kept) = each<(List<Form>, Bool?)>(([], none), ([Form {}], none), ([traveler("X")], true))
  var party = corrected_with(others)
  party.enter(0, :booked(:surname("HILL/DANIEL")))
  expect party.has_partner_flight == kept
}

test "there's no next call while somebody is waiting" {
  expect corrected_with([traveler("HALL/RUHT")]).next_call() is not none
  expect corrected_with([traveler("HALL/RUHT", each("Hall/Ruth", "H4ll"))]).next_call() is none
}

test "a next call locks as much of each history as is known, and drops an empty traveler" {
  party = corrected_with([
    traveler("HALL/RUTH"),
    Form {},
    traveler("HALL/PETER", "Hall/Peter", was_changed: false),
    traveler("HALL/JO", was_changed: true),
    Form { ..traveler("HALL/BO", was_changed: true), original: Typed { surname: "HALL/BOB" } },
  ])

  var next = party.next_call() else panic("no next call")
  expect next.has_partner_flight == true and not next.can_add() and not next.can_remove()
  expect next.travelers().all(it => not it.is_checked())
  expect next.forms.values().map(it => (it.was_changed, it.first_booked()?.surname, it.lock)) == [
    (true, "HALL/DANIEL", Lock.whole_history),
    (none, none, :booked_name),
    (false, "HALL/PETER", :whole_history),
    (true, "", :was_changed),
    (true, "HALL/BOB", :whole_history),
  ]

  for id in next.forms.keys() {
    next.enter(id, :booked(:surname("WILL/IAM")))
    next.enter(id, :was_changed(id != 4))
    next.enter(id, :original(:surname("WILL/IAM")))
  }

  expect next.forms.values().map(it => it.first_booked()?.surname)
    == ["HALL/DANIEL", "WILL/IAM", "HALL/PETER", "WILL/IAM", "HALL/BOB"]
  expect next.forms.values().all(it => it.booked.surname.starts_with("HALL"))
}

fn asked(party: Party) -> List<Question> { party.travelers()[0].interview?.asked else [] }

fn remedy(party: Party) -> Remedy? { party.travelers()[0].ruling()?.remedy }

fn about(party: Party, id: Int) -> Question { :companion_birth_date(party.companion(id)) }

test "a passport clashes with another's booked name or passport, however it's formatted" {
  other = each(
    traveler("HANS/MUELLER MR"),
    traveler("MILLER/HANS", "Müller/Dr. Hans"),
    traveler("MILLER/HANS", "P<D<<MUELLER<<HANS<<<<<"),
  )

  party = Party.of([traveler("MUELER/HANS", "Mueller/Hans"), other])
  expect asked(party) == [about(party, 1)]
}

test "any passport clashes with itself" (person: FamiliarPerson) {
  if person.is_too_long() { return }
  passport = Typed { surname: each(person.on_passport(), person.on_machine_line()) }
  if passport.as_passport() is :read(_) { expect fits(passport, Typed {}, passport) }
}

test "each clash is asked about in turn, and any yes ends the interview" {
  var party = Party.of([
    traveler("LI/JONH", "Li/John"), traveler("LI/JOHN"), traveler("LI/BO"), traveler("LI/JOHN MR"),
  ])

  party.answer_clash(0, 1, false)
  expect asked(party) == [about(party, 1), about(party, 3)] and remedy(party) is none
  party.answer_clash(0, 3, true)
  holder = Remedy.already_booked(party.companion(3))
  expect remedy(party) == holder

  // Only the edited traveler's answer is forgotten.
  party.enter(1, :booked(:surname("LI/JOHN MSTR")))
  expect asked(party) == [about(party, 3)] and remedy(party) == holder
  party.remove(3)
  expect asked(party) == [about(party, 1)] and remedy(party) is none
}

test "only the printed name comes before a clash" {
  twin = traveler("SMITH/MARIA")
  pasted = "P<GBRSMITH<<MARIA<<<"
  expect asked(Party.of([traveler("SMITH/MARIO", pasted), twin])) == [:printed_name]
  swapped = Party.of([traveler("MARIA/SMITH", pasted), twin])
  expect asked(swapped) == [about(swapped, 1)]

  changed = Form {
    ..traveler("MARIA/SMITH", pasted, true),
    original: Typed { surname: "MARIO/SMITH" },
  }

  expect asked(Party.of([changed, twin])) == [:earlier_changes, :original_name, :printed_name]
}

test "Paul isn't offered a new booking over PAULA's seat, if he has his own" {
  var party = Party.of([traveler("SMITH/PAULA", "Smith/Paul Anthony"), traveler("SMITH/PAUL")])
  party.enter(0, :same_birth_date(true))
  expect asked(party) == [:birth_date] and remedy(party) == some(Remedy.leave)
  party.enter(0, :same_birth_date(false))
  expect asked(party) == [:birth_date, about(party, 1)] and remedy(party) is none
  party.answer_clash(0, 1, false)
  expect remedy(party) == some(Remedy.refuse(:birth_date))
}

test "an answered history that isn't needed is shown where it would have been asked" {
  initial = Party.of([traveler("SMITH/PAULA", "Smith/Paul Anthony", was_changed: true)])
  expect asked(initial) == [:birth_date]
  expect initial.travelers()[0].questions() == [:earlier_changes, :original_name, :birth_date]

  twins = Party.of([traveler("SMITH/MARIO", "Smith/Maria", false), traveler("SMITH/MARIA")])
  expect twins.travelers()[0].questions() == [about(twins, 1), :earlier_changes]
}

test "a passport fits a booked name exactly when the line-up counts no letters" (
  one: FamiliarPerson,
  another: FamiliarPerson,
  habits: Habits,
) {
  if one.is_too_long() or another.is_too_long() { return }
  (booked, passport) = (one.as_booked(habits), each(one, another).on_passport())
  counted = compare(helpers.booking(booked), helpers.passport(passport)).changes()
  expect fits(Typed { surname: passport }, Typed { surname: booked }, Typed {}) == (counted == 0)
}
