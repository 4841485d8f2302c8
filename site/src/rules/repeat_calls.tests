import random { Rng }
import ./form { Typed }
import ./interview { Interview, reasons_to_offer }
import ./policy { Reason }

fn booked_as(line: Str, was_changed: Bool? = false) -> Party {
  Party.of([Form { booked: Typed { surname: line }, was_changed }])
}

fn entered(inputs: [Input]) -> List<Event> { inputs.map(input => Event.entered(0, input)) }

// A caller who has the same date of birth, and no document but this passport.
fn caller(printed: Str) -> List<Event> {
  entered([:passport(:surname(printed)), :explanation(:undocumented), :same_birth_date(true)])
    + [:partner_flight(false)]
}

fn after(start: Party, events: [Event]) -> Party {
  replay(start, events) else panic("no next call")
}

fn interview_of(party: Party) -> Interview { conduct(party.call(0) else panic("unreadable")) }

// Returns what each caller got, and the name that the booking ends up in.
fn take_calls(start: Party, passports: [Str]) -> (List<Remedy?>, Text) {
  var party = copy start, remedies = List<Remedy?>()
  for printed in passports {
    party = after(party, caller(printed))
    remedies.push(interview_of(party).ruling?.remedy)
    party = party.next_call() else party
  }

  (remedies, "{party.forms[0].booked.surname}/{party.forms[0].booked.given}")
}

test "one letter at a time doesn't get a booking to someone else" {
  passports = ["Hall/Daniela", "Hill/Daniela", "Hill/Danila", "Will/Danila"]
  (remedies, name) = take_calls(booked_as("HALL/DANIEL"), passports)
  expect remedies == [:respell, :respell, :respell, :refuse(:name)] and name == "HILL/DANILA"
}

test "after a next call, no input changes the booking or its history" (inputs: List<Input>) {
  start = after(booked_as("HALL/DANIEL"), caller("Hall/Danila") + [:next_call])
  (first, last) = (start.forms[0], after(start, entered(inputs)).forms[0])
  expect (last.booked, last.history()) == (first.booked, first.history())
}

test "a correction that fills the line doesn't open the booking to every longer name" {
  passports = ["Featherstonehaugh/Alexand", "Featherstonehaugh/Alexandrina"]
  (remedies, _) = take_calls(booked_as("FEATHERSTONEHAUGH/ALEX"), passports)
  expect remedies == [:respell, :refuse(:name)]
}

test "one move of a word at a time doesn't get a booking to someone else" {
  passports = ["Lee Anne/Mari", "Lee/Anne Mari"]
  (remedies, name) = take_calls(booked_as("LEE/MARIANNE"), passports)
  expect remedies == [:rearrange, :refuse(:name)] and name == "LEE ANNE/MARI"

  // Until the history is known, not even the first move is made.
  expect take_calls(booked_as("LEE/MARIANNE", was_changed: none), passports).0 == [none, none]
}

test "a single name is counted from its original too, and never from its filler" {
  (remedies, name) = take_calls(booked_as("SARI/"), ["Sara", "Sara/Anu", "Dara", "Dora"])
  expect remedies == [:respell, :refuse(:name), :respell, :refuse(:name)] and name == "DARA/FNU"
}

test "even the longest single name can be read on the next call" {
  name = "A".repeat(each(74, 75, 77))
  (remedies, _) = take_calls(booked_as("{name}/"), ["B{name}", "C{name}"])
  expect remedies == [:respell, :respell]
}

test "a swap on one call doesn't use up the free correction on the next" {
  party =
    after(booked_as("JON/SMITH MR"), caller("Smith/Jon") + [:next_call] + caller("Smith/John"))
  ruling = interview_of(party).ruling
  expect ruling?.remedy == some(Remedy.respell) and ruling?.fee() == 0
}

test "a correction doesn't turn the original's hyphen into the end of its first name" {
  events = caller("Smith/Mary-Louise") + [:next_call] + caller("Jones/Mary")
  party = after(booked_as("SMYTH/MARY-LOUISE"), events)
  counted = interview_of(party).from_original else panic("no original")
  expect reasons_to_offer(counted) == [:legal_change, :other_id]
}

// The ending that the first call leaves may fill the line, or pass for a title.
test "with no document, two calls get a booking no further than one would" {
  surname = each("WU", "FEATHERSTONEHAUGH")
  endings = ["", "MS", "MSKY", "AND", "ANDRINA", "S", "SOPH", "SOPHIA"]
  original = booked_as("{surname}/ALEX{each(endings)}")
  (between, last) = ("{surname}/ALEX{each(endings)}", "{surname}/ALEX{each(endings)}")

  (at_once, _) = take_calls(original, [last])
  (in_turn, _) = take_calls(original, [between, last])
  expect (in_turn[1] is some(:refuse(_))) == (at_once[0] is some(:refuse(_)))
}

// Each call reaches an agent who has only the booking, and looks up its history when she's asked.
// Returns what the last caller got.
fn last_of_new_calls(original: Str, passports: [Str]) -> Remedy? {
  var booked = Typed { surname: original }, was_changed = false, remedy: Remedy? = none
  history = entered([:original(:surname(original))])
  for printed in passports {
    var party = after(Party.of([Form { booked }]), caller(printed))
    if interview_of(party).asked.has(:earlier_changes) {
      party = after(party, entered([:was_changed(was_changed)]) + history + caller(printed))
    }

    remedy = interview_of(party).ruling?.remedy
    if party.next_call() is some(next) { (booked, was_changed) = (next.forms[0].booked, true) }
  }

  remedy
}

test "with no document, two agents get a booking no further than one would" {
  names = each<List<Text>>(
    ["", "AND", "ANDRINA", "S", "SOP", "SOPHIA"].map(ending => "FEATHERSTONEHAUGH/ALEX{ending}"),
    ["", "STE", "STEIN"].map(ending => "WOLFESCHLEGELHAUS{ending}/"),
    ["LEE/MARIANNE", "LEE ANNE/MARI", "LEE/ANNE MARI", "MARI/LEE ANNE", "ANNE/MARI LEE"],
  )

  (original, between, last) = (each(names), each(names), each(names))
  in_turn = last_of_new_calls(original, [between, last]) else panic("unfinished")
  if last_of_new_calls(original, [last]) is some(:refuse(_)) { expect in_turn is :refuse(_) }
}

test "a booking that matches is left alone after a marriage, whatever the system did to it" {
  booked =
    each("FEATHERSTONEHAUGH/ALEXANDRA", "FEATHERSTONEHAUGH/ALEXAND", "FEATHERSTONEHAUGH/ALEXANDMRS")
  married = Form {
    booked: Typed { surname: booked },
    was_changed: true,
    original: Typed { surname: "SMITH/ALEXANDRA" },
  }

  expect take_calls(Party.of([married]), ["Featherstonehaugh/Alexandra"]).0 == [:leave]
}

// Returns the next call about a booking that was changed for this passport, with a document if
// that was needed.
fn changed_for(booked: Str, printed: Str, reason: Reason = :other_id) -> Party {
  document = entered([:explanation(:documented(reason))])
  after(booked_as(booked), caller(printed) + document + [:next_call])
}

test "a hyphenated first name that took a document needs none on the next call" {
  (booked, printed, reason, line) = each(
    ("DUPONT/JEAN MR", "Dupont/Jean-Pierre", Reason.other_id, "DUPONT/JEAN PIERRE"),
    ("SMITH/MARY", "Smith/Mary-Anne", Reason.legal_change, "SMITH/MARY ANNE"),
  )

  expect take_calls(changed_for(booked, printed, reason: reason), [printed]) == ([:leave], line)
}

test "a second agent leaves a hyphenated first name alone too, once she has the original" {
  (booked, original, printed) = each(
    ("DUPONT/JEAN PIERRE MR", "DUPONT/JEAN MR", "Dupont/Jean-Pierre"),
    ("FEATHERSTONE/JEAN CHRISTOP", "FEATHERSTONE/JEAN", "Featherstone/Jean-Christophe"),
  )

  start = after(booked_as(booked, was_changed: true), entered([:original(:surname(original))]))
  expect take_calls(start, [printed]).0 == [:leave]
}

test "the next call still refuses anybody else" {
  expect take_calls(changed_for("DUPONT/JEAN MR", "Dupont/Jean-Pierre"), ["Dupont/Jean-Paul"]).0
    == [:refuse(:name)]
  expect take_calls(booked_as("SMITH/ANN"), ["Smith/Joann", "Smith/Jo Ann"]).0
    == [:respell, :refuse(:name)]
}

test "corrections to a middle name don't add up to a hyphenated first name" {
  passports = ["Smith/Mary-Ann", "Smith/Mary Anne", "Smith/Mary-Anne"]
  expect take_calls(booked_as("SMITH/MARY"), passports)
    == ([:respell, :restore, :refuse(:name)], "SMITH/MARY ANNE")
}

// There are so few words that two names often share most of them.
fn any_field(edit rng: Rng, first_words: [Str]) -> Text {
  words = ["Jo", "Ann", "Anne", "Pierre", "Öz", "Jr", "M"]
  var text = Text(first_words[rng.below(first_words.size)])
  for _ in 0..rng.between(0, 2) {
    text += "{["", " ", "-", "'"][rng.below(4)]}{words[rng.below(words.size)]}"
  }

  text
}

fn any_line(edit rng: Rng) -> Text {
  surname = any_field(edit rng, ["Lee", "Lee", "Ann", "Featherstonehaugh"])
  if rng.chance(0.1) { "{surname}/" } else { "{surname}/{any_field(edit rng, ["Jean", "Jo"])}" }
}

test "once a name has been changed for a passport, the next call leaves it alone" (seed: u32) {
  var rng = random.new(seed)
  for _ in 0..5 {
    (booked, printed) = (any_line(edit rng), any_line(edit rng))
    document = entered([:explanation(:documented(:legal_change))])
    next = after(booked_as(booked), caller(printed) + document).next_call() else continue
    expect take_calls(next, [printed]).0 == [:leave]
  }
}
