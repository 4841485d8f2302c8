import ./form { Typed }
import ./interview { reasons_to_offer }

fn booked_as(line: Str, was_changed: Bool? = false) -> Form {
  Form { booked: Typed { surname: line }, was_changed }
}

// A caller who has the same date of birth, and no document but this passport.
fn caller(printed: Str) -> List<Event> {
  inputs: List<Input> = [
    :passport(:surname(printed)),
    :explanation(:undocumented),
    :same_birth_date(true),
    :partner_flight(false),
  ]
  inputs.map(input => Event.entered(input))
}

fn after(start: Form, events: [Event]) -> Form { replay(start, events) else panic("no next call") }

// Returns what each caller got, and the name that the booking ends up in.
fn take_calls(start: Form, passports: [Str]) -> (List<Remedy?>, Text) {
  var form = copy start, remedies = List<Remedy?>()
  for printed in passports {
    form = after(form, caller(printed))
    remedies.push(conduct(form.call() else panic("unreadable")).ruling?.remedy)
    form = form.next_call() else form
  }

  (remedies, "{form.booked.surname}/{form.booked.given}")
}

test "one letter at a time doesn't get a booking to someone else" {
  passports = ["Hall/Daniela", "Hill/Daniela", "Hill/Danila", "Will/Danila"]
  (remedies, name) = take_calls(booked_as("HALL/DANIEL"), passports)
  expect remedies == [:respell, :respell, :respell, :refuse(:name)] and name == "HILL/DANILA"
}

test "after a next call, no input changes the booking or its history" (inputs: List<Input>) {
  start = after(booked_as("HALL/DANIEL"), caller("Hall/Danila") + [:next_call])
  end = after(start, inputs.map(input => Event.entered(input)))
  expect (end.booked, end.history()) == (start.booked, start.history())
}

test "a correction that fills the line doesn't open the booking to every longer name" {
  passports = ["Featherstonehaugh/Alexand", "Featherstonehaugh/Alexandrina"]
  (remedies, _) = take_calls(booked_as("FEATHERSTONEHAUGH/ALEX"), passports)
  expect remedies == [:respell, :refuse(:name)]
}

test "one move of a word at a time doesn't get a booking to someone else" {
  passports = ["Lee Anne/Mari", "Lee/Anne Mari"]
  (remedies, name) = take_calls(booked_as("LEE/MARIANNE"), passports)
  expect remedies == [:rearrange, :refuse(:name)] and name == "LEE ANNE/MARI"

  // Until the history is known, not even the first move is made.
  expect take_calls(booked_as("LEE/MARIANNE", was_changed: none), passports).0 == [none, none]
}

test "a single name is counted from its original too, and never from its filler" {
  (remedies, name) = take_calls(booked_as("SARI/"), ["Sara", "Sara/Anu", "Dara", "Dora"])
  expect remedies == [:respell, :refuse(:name), :respell, :refuse(:name)] and name == "DARA/FNU"
}

test "even the longest single name can be read on the next call" {
  name = "A".repeat(each(74, 75, 77))
  (remedies, _) = take_calls(booked_as("{name}/"), ["B{name}", "C{name}"])
  expect remedies == [:respell, :respell]
}

test "a swap on one call doesn't use up the free correction on the next" {
  form = after(booked_as("JON/SMITH MR"), caller("Smith/Jon") + [:next_call] + caller("Smith/John"))
  ruling = conduct(form.call() else panic("unreadable")).ruling
  expect ruling?.remedy == some(Remedy.respell) and ruling?.fee() == 0
}

test "a correction doesn't turn the original's hyphen into the end of its first name" {
  events = caller("Smith/Mary-Louise") + [:next_call] + caller("Jones/Mary")
  call = after(booked_as("SMYTH/MARY-LOUISE"), events).call() else panic("unreadable")
  counted = conduct(call).from_original else panic("no original")
  expect reasons_to_offer(counted) == [:legal_change, :other_id]
}

// The ending that the first call leaves may fill the line, or pass for a title.
test "with no document, two calls get a booking no further than one would" {
  surname = each("WU", "FEATHERSTONEHAUGH")
  endings = ["", "MS", "MSKY", "AND", "ANDRINA", "S", "SOPH", "SOPHIA"]
  original = booked_as("{surname}/ALEX{each(endings)}")
  (between, last) = ("{surname}/ALEX{each(endings)}", "{surname}/ALEX{each(endings)}")

  (at_once, _) = take_calls(original, [last])
  (in_turn, _) = take_calls(original, [between, last])
  expect (in_turn[1] is some(:refuse(_))) == (at_once[0] is some(:refuse(_)))
}

// Each call reaches an agent who has only the booking, and looks up its history when she's asked.
// Returns what the last caller got.
fn last_of_new_calls(original: Str, passports: [Str]) -> Remedy? {
  var booked = Typed { surname: original }, was_changed = false, remedy: Remedy? = none
  history: List<Event> = [:entered(:original(:surname(original)))]
  for printed in passports {
    var form = after(Form { booked }, caller(printed))
    if conduct(form.call() else panic("unreadable")).asked.has(:earlier_changes) {
      form = after(form, [:entered(:was_changed(was_changed))] + history + caller(printed))
    }

    remedy = conduct(form.call() else panic("unreadable")).ruling?.remedy
    if form.next_call() is some(next) { (booked, was_changed) = (next.booked, true) }
  }

  remedy
}

test "with no document, two agents get a booking no further than one would" {
  names = each<List<Text>>(
    ["", "AND", "ANDRINA", "S", "SOP", "SOPHIA"].map(ending => "FEATHERSTONEHAUGH/ALEX{ending}"),
    ["", "STE", "STEIN"].map(ending => "WOLFESCHLEGELHAUS{ending}/"),
    ["LEE/MARIANNE", "LEE ANNE/MARI", "LEE/ANNE MARI", "MARI/LEE ANNE", "ANNE/MARI LEE"],
  )

  (original, between, last) = (each(names), each(names), each(names))
  in_turn = last_of_new_calls(original, [between, last]) else panic("unfinished")
  if last_of_new_calls(original, [last]) is some(:refuse(_)) { expect in_turn is :refuse(_) }
}

test "a booking that matches is left alone after a marriage, whatever the system did to it" {
  booked =
    each("FEATHERSTONEHAUGH/ALEXANDRA", "FEATHERSTONEHAUGH/ALEXAND", "FEATHERSTONEHAUGH/ALEXANDMRS")
  married = Form {
    ..booked_as(booked, was_changed: true),
    original: Typed { surname: "SMITH/ALEXANDRA" },
  }

  expect take_calls(married, ["Featherstonehaugh/Alexandra"]).0 == [:leave]
}
