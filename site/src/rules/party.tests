import ./form { Lock, Typed }

fn traveler(booked: Str, passport: Str = "", was_changed: Bool? = none) -> Form {
  Form { booked: Typed { surname: booked }, passport: Typed { surname: passport }, was_changed }
}

// Returns a party whose first traveler is corrected, and has nothing left to answer.
fn corrected_with(others: [Form]) -> Party {
  var party = Party.of([traveler("HALL/DANIEL", "Hall/Danila", was_changed: false)] + others)
  party.enter(0, :same_birth_date(true))
  party.answer_partner_flight(true)
  party
}

test "a booking holds one to nine travelers" {
  var party = Party.blank()
  party.remove(0)
  expect party.forms.size == 1
  for _ in 0..10 { party.add() }
  expect party.forms.size == 9
  party.remove(3)
  party.add()
  expect party.travelers().map(it => (it.id, it.number))
    == [(0, 1), (1, 2), (2, 3), (4, 4), (5, 5), (6, 6), (7, 7), (8, 8), (9, 9)]
}

test "editing a booked name only forgets the partner answer if nobody else is on the booking" {
  (others, kept) = each<(List<Form>, Bool?)>(([], none), ([Form {}], none), ([traveler("X")], true))
  var party = corrected_with(others)
  party.enter(0, :booked(:surname("HILL/DANIEL")))
  expect party.has_partner_flight == kept
}

test "there's no next call while somebody is waiting" {
  expect corrected_with([traveler("HALL/RUHT")]).next_call() is not none
  expect corrected_with([traveler("HALL/RUHT", each("Hall/Ruth", "H4ll"))]).next_call() is none
}

test "a next call locks as much of each history as is known, and drops an empty traveler" {
  party = corrected_with([
    traveler("HALL/RUTH"),
    Form {},
    traveler("HALL/PETER", "Hall/Peter", was_changed: false),
    traveler("HALL/JO", was_changed: true),
    Form { ..traveler("HALL/BO", was_changed: true), original: Typed { surname: "HALL/BOB" } },
  ])

  var next = party.next_call() else panic("no next call")
  expect next.has_partner_flight == true and not next.can_add() and not next.can_remove()
  expect next.travelers().all(it => not it.is_checked())
  expect next.forms.values().map(it => (it.was_changed, it.first_booked()?.surname, it.lock)) == [
    (true, "HALL/DANIEL", Lock.whole_history),
    (none, none, :booked_name),
    (false, "HALL/PETER", :whole_history),
    (true, "", :was_changed),
    (true, "HALL/BOB", :whole_history),
  ]

  for id in next.forms.keys() {
    next.enter(id, :booked(:surname("WILL/IAM")))
    next.enter(id, :was_changed(id != 4))
    next.enter(id, :original(:surname("WILL/IAM")))
  }

  expect next.forms.values().map(it => it.first_booked()?.surname)
    == ["HALL/DANIEL", "WILL/IAM", "HALL/PETER", "WILL/IAM", "HALL/BOB"]
  expect next.forms.values().all(it => it.booked.surname.starts_with("HALL"))
}
