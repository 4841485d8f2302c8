import ./booking { History }
import ./booking_system { FamiliarPerson, Habits }
import ./helpers { began_as, call, remedy_and_fee, routine }

fn explained_by(reason: Reason) -> Answers {
  Answers { ..routine, explanation: :documented(reason) }
}

// Formatting.

fn asked_on_new_call(booked: Str, printed: Str) -> List<Question> {
  conduct(call(booked, printed, history: :unknown, answers: Answers {})).asked
}

// Formatting only asks about earlier changes for a move, or for a cut of more than middle names.
test asked_on_new_call {
  "CHEN/WEIMR", "Chen/Wei Ming"                          => []
  "FEATHERSTONEHAUGH/JOHN AND", "Featherstonehaugh/John Andrew Bo" => []
  "LNU/SARI", "Sari"                                     => []
  "WEI/CHENMR", "Chen/Wei Ming"                          => [:earlier_changes]
  "PAULA/SMITH", "Smith/Paul Anthony"                    => [:earlier_changes]
  "FEATHERSTONEHAUGH/JOHN AND", "Featherstonehaugh/John Andrew Jr" => [:earlier_changes]
  "WOLFESCHLEGELSTEINHA/HUGO", "Wolfeschlegelsteinhausen/Hugo" => [:earlier_changes]
  "WOLFESCHLEGELSTEINHA/FNU", "Wolfeschlegelsteinhausen" => [:earlier_changes]
}

test "formatting is settled without any other answer" {
  left = call("CHEN/WEIMR", "Chen/Wei Ming", history: :unknown, answers: Answers {})
  expect remedy_and_fee(left) == (:leave, 0)
  expect remedy_and_fee(call("WEI/CHENMR", "Chen/Wei Ming", answers: Answers {})) == (:rearrange, 0)
}

test "whatever the system did and whatever is answered, formatting is free" (
  person: FamiliarPerson,
  habits: Habits,
  answers: Answers,
) {
  if person.is_too_long() { return }
  found = remedy_and_fee(call(person.as_booked(habits), person.on_passport(), answers: answers))
  expect found is some((:leave | :rearrange, 0))
}

test "a hyphenated surname's last part is free to move, but takes a document if it's missing" {
  answers = Answers { has_same_birth_date: true, has_partner_flight: true }
  expect remedy_and_fee(call("GARCIA/MARIA LOPEZ", "García-López/María", answers: answers))
    == (Remedy.rearrange, 0)
  expect conduct(call("GARCIA/MARIA", "García-López/María")).asked == [:earlier_changes, :reason]
}

// Joined initials.

test "whatever else the system did, a joined initial is free for the same date of birth" (
  person: FamiliarPerson,
  habits: Habits,
  answers: Answers,
) {
  if person.is_too_long() { return }
  booked = person.as_booked(habits, joins_initial: true)
  same_date = Answers { ..answers, has_same_birth_date: true }
  found = remedy_and_fee(call(booked, person.on_passport(), answers: same_date))
  expect found is some((:leave | :rearrange, 0))
}

test "a booking that may be PAULA's never goes to Paul Anthony without her date of birth" (
  person: FamiliarPerson,
  habits: Habits,
  answers: Answers,
  earlier: Habits?,
) {
  booked = person.as_booked(habits, joins_initial: true)
  original = person.as_booked(earlier else habits, joins_initial: true)

  // A full booking may have lost the initial, or the rest of its name, to the cut.
  is_short = [booked, original].all(line => line.size <= 20)
  if not person.has_middle_name() or not is_short { return }

  history = if earlier is none { History.unchanged } else { began_as(original) }
  found = remedy_and_fee(call(booked, person.on_passport(), history: history, answers: answers))
  if answers.has_same_birth_date is none { expect found is none }
  if answers.has_same_birth_date == false { expect found == (:refuse(:birth_date), 0) }
}

test "an earlier change is only undone on a joined initial for the same date of birth" {
  var undone = call("SMITH/PAULE", "Smith/Paul Anthony", history: began_as("SMITH/PAULA"))
  expect conduct(undone).asked == [:earlier_changes, :original_name, :birth_date]
  expect remedy_and_fee(undone) == (:restore, 0)
  undone.answers.has_same_birth_date = false
  expect remedy_and_fee(undone) == (:refuse(:birth_date), 0)
}

// Pasted passport lines.

test "a pasted line against which nothing is counted works like the typed name" (answers: Answers) {
  booked = each("SMITH/PAUL", "PAUL/SMITH", "SMITH/PAULA")
  history = each(History.unknown, :unchanged, :changed(none), began_as("PAULMR/SMITH"))
  (pasted, typed) = (
    conduct(call(booked, "P<USASMITH<<PAUL<ANTHONY<<<", history: history, answers: answers)),
    conduct(call(booked, "SMITH/PAUL ANTHONY", history: history, answers: answers)),
  )

  expect (pasted.asked, pasted.ruling) == (typed.asked, typed.ruling)
}

test "a pasted line isn't counted against the original either" {
  swapped = call("ALEXANDRA/MUELLERSTONEHAU", "P<D<<MUELLERSTONEHAUGH<<ALEXANDRA<<<")
  expect remedy_and_fee(swapped) == (:rearrange, 0)
  history = began_as("MULLERSTONEHAUGH/ALEXANDRA")
  interview = conduct(Call { ..swapped, booking: Booking { ..swapped.booking, history } })
  expect interview.asked == [:earlier_changes, :original_name, :printed_name]
  expect interview.ruling is none
}

test "pasting the passport's line never turns formatting into a fee or a refusal" (
  person: FamiliarPerson,
  habits: Habits,
  answers: Answers,
) {
  if person.is_too_long() { return }
  found = remedy_and_fee(call(person.as_booked(habits), person.on_machine_line(), answers: answers))
  expect found is none | some((:leave | :rearrange, 0))

  // A line that spells the name as the booking does is as good as the printed name.
  spelled_out = person.as_booked(Habits { ..habits, spells_out_accents: true })
  if not person.on_machine_line().contains("XX") {
    pasted = call(spelled_out, person.on_machine_line(), answers: answers)
    expect remedy_and_fee(pasted) is some((:leave | :rearrange, 0))
  }
}

// The history, the order of the questions, and the fees.

test "a swap that brings back cut letters is checked against the original, and is still free" {
  (booked, printed) = ("ALEXANDRA/FEATHERSTONEHAU", "Featherstonehaugh/Alexandra")
  expect conduct(call(booked, printed, history: :unknown)).asked == [:earlier_changes]
  expect remedy_and_fee(call(booked, printed)) == (:rearrange, 0)
  answers = Answers { ..explained_by(:marriage), has_partner_flight: true }
  expect remedy_and_fee(call(booked, printed, history: began_as("NG/ALEXANDRA"), answers: answers))
    == (:rename(:marriage), 0)
}

test "swapped fields need the certificate again after a marriage, but have no fee" {
  answers = Answers { ..routine, explanation: :undocumented, has_partner_flight: true }
  var swapped = call("JANE/JONES", "Jones/Jane", history: began_as("SMITH/JANE"), answers: answers)
  expect conduct(swapped).from_original?.changes() == 5
    and remedy_and_fee(swapped) == (:refuse(:name), 0)
  swapped.answers.explanation = :documented(:marriage)
  expect remedy_and_fee(swapped) == (:rename(:marriage), 0)
  expect conduct(swapped).ruling?.ticket.line() == "JONES/JANE"
}

test "questions come one at a time, and stop when the answer is known" {
  var typo = call("SMYTH/JOHN", "Smith/John", history: :unknown, answers: Answers {})
  expect conduct(typo).asked == [:earlier_changes]
  typo.booking.history = :changed(none)
  expect conduct(typo).asked == [:earlier_changes, :original_name] and remedy_and_fee(typo) is none
  typo.booking.history = :unchanged
  expect conduct(typo).asked == [:earlier_changes, :birth_date]
  typo.answers.has_same_birth_date = true
  expect conduct(typo).asked == [:earlier_changes, :birth_date, :partner_flight]
  typo.answers.has_same_birth_date = false
  expect conduct(typo).asked == [:earlier_changes, :birth_date]
  expect remedy_and_fee(typo) == (:refuse(:birth_date), 0)
}

test "the fees add up" {
  partner = Answers { ..routine, has_partner_flight: true }
  earlier = began_as("SMYTHE/JOHN")
  expect remedy_and_fee(call("SMYTH/JOHN", "Smith/John")) == (:respell, 0)
  expect remedy_and_fee(call("SMYTH/JOHN", "Smith/John", answers: partner)) == (:respell, 50)
  expect remedy_and_fee(call("SMYTH/JOHN", "Smith/John", history: earlier)) == (:respell, 25)
  expect remedy_and_fee(call("SMYTH/JOHN", "Smith/John", history: earlier, answers: partner))
    == (:respell, 75)
  expect remedy_and_fee(call("SMITH/JO", "Okafor/Jo", answers: explained_by(:divorce)))
    == (:rename(:divorce), 30)
}

test "an earlier fix to the formatting doesn't use up the free correction" {
  expect remedy_and_fee(call("SMYTH/JON", "Smith/John", history: began_as("JON/SMYTHMR")))
    == (:respell, 0)
  expect remedy_and_fee(call("SMITH/KARL", "Smith/Carl", history: began_as("SMITH/MRKARL")))
    == (:respell, 0)
}

test "an earlier change that spoiled a good name is undone for nothing" {
  partner = Answers { ..routine, has_partner_flight: true }
  spoiled = call("SMYTH/JOHN", "Smith/John", history: began_as("SMITH/JOHNMR"), answers: partner)
  expect remedy_and_fee(spoiled) == (:restore, 0)
}

test "a booking that was corrected to Mary doesn't go back to a Mark with another date of birth" {
  answers = Answers { has_same_birth_date: false }
  brother = call("SMITH/MARY", "Smith/Mark", history: began_as("SMITH/MARK"), answers: answers)
  expect remedy_and_fee(brother) == (:refuse(:birth_date), 0)
}

// Marriage and divorce.

test "a marriage doesn't explain a new first name" {
  expect remedy_and_fee(call("SMITH/JANE", "Smith/Robert", answers: explained_by(:marriage)))
    is none
  changed = call("SMITH/JANE", "Smith/Robert", answers: explained_by(:legal_change))
  expect remedy_and_fee(changed) == (:rename(:legal_change), 30)
}

// No two of these are a misspelling of each other.
table GivenName | right: Str | wrong: Str {
  eve           | "Eve"      | "Eva"
  tom           | "Tom"      | "Thom"
  marie         | "Marie"    | "Maria"
  robert        | "Robert"   | "Robret"
}

type Middles = List<GivenName> where it.size <= 2
data GivenNames { first: GivenName, middles: Middles }
type Slip = correct | misspelled | swapped

test "marriage and divorce are offered for the same first name, and for no other" (
  before: GivenNames,
  after: GivenNames,
  slip: Slip,
  has_title: Bool,
  keeps_old_surname: Bool,
) {
  (old_middles, new_middles) =
    (before.middles.map(it => it.right).join(" "), after.middles.map(it => it.right).join(" "))
  first = if slip == :misspelled { before.first.wrong } else { before.first.right }
  given = "{first} {old_middles} {if has_title { "MRS" } else { "" }}"
  booked = if slip == :swapped { "{given}/SMITH" } else { "SMITH/{given}" }
  printed =
    "Okafor/{after.first.right} {new_middles} {if keeps_old_surname { "Smith" } else { "" }}"

  reason = each(Reason.marriage, :divorce)
  expected = if before.first == after.first { some((Remedy.rename(reason), 30)) } else { none }
  expect remedy_and_fee(call(booked, printed, answers: explained_by(reason))) == expected
}

// What is a misspelling.

test "a first name or a surname that isn't on the booking is never a misspelling" {
  (booked, printed) = each(
    ("SMITH/TOM MICHAEL", "Smith/Ann Michael"),
    ("SMITH/TOMMICHAEL", "Smith/Ann Michael"),
    ("TOM MICHAEL/SMITH", "Smith/Ann Michael"),
    ("SMITH/MICHAEL", "Smith/Ann Michael"),
    ("SMITH/MR", "Smith/Ann"),
    ("SMITH/FNU", "Smith/Ann"),
    ("SMITH/SMITH", "Smith/Ann"),
    ("SMITH/", "Smith/Ann"),
    ("TOM SMITH/", "Smith/Ann"),
    ("JOHN/FNU", "Lee/John"),
    ("NG JOHN/", "Wu/John"),
  )

  undocumented = Answers { ..routine, explanation: :undocumented }
  expect remedy_and_fee(call(booked, printed, answers: undocumented)) == (:refuse(:name), 0)
  expect remedy_and_fee(call(booked, printed, answers: explained_by(:other_id)))
    == (:rename(:other_id), 30)
}

// No two of these share a letter, though each is within three letters of the others.
table ShortName | right: Str | wrong: Str {
  tom           | "Tom"      | "Tim"
  ann           | "Ann"      | "An"
  eve           | "Eve"      | "Eev"
  lu            | "Lu"       | "Ly"
}

type Shape = in_order | joined | swapped | one_field | surname_first

test "however a booking is laid out, a short name may be misspelled but not replaced" {
  (before, after, is_surname) = (each(ShortName.all), each(ShortName.all), each(false, true))
  (middle, title) = (each("", "Richard"), each("", "MR"))
  (surname, first) = if is_surname { (before.wrong, "Chris") } else { ("Briggs", before.wrong) }
  booked = match each(Shape.all) {
    :in_order => "{surname}/{first} {middle} {title}"
    :joined => "{surname}/{first}{middle}{title}"
    :swapped => "{first} {middle}/{surname} {title}"
    :one_field => "{first} {middle} {surname}/{title}"
    :surname_first => "{surname}{first}{middle}/{title}"
  }

  printed = if is_surname {
    "{after.right}/Chris {middle}"
  } else {
    "Briggs/{after.right} {middle}"
  }

  expected = if before == after { Remedy.respell } else { Remedy.refuse(:name) }
  undocumented = Answers { ..routine, explanation: :undocumented }
  expect remedy_and_fee(call(booked, printed, answers: undocumented)) == (expected, 0)
}

test "a slip in each name, or a short word too many, is still a misspelling" {
  booked = each("JHON/SMYTH", "JON SMYTHE/", "SMITH/SGT JOHN", "SMITH/JOHN LEE")
  expect remedy_and_fee(call(booked, "Smith/John")) == (:respell, 0)
}

test "an anagram of the booking is counted like any other name" {
  printed = each("Smith/Arnold", "Arnold/Smith", "Smith/Roland", "Ronald/Misth")
  interview = conduct(call("SMITH/RONALD", printed, history: :unknown))
  expect interview.now.changes() > 0 and interview.ruling is none
}

test "a swap or a dropped letter is one change, accent or not" {
  (booked, printed, count, line) = each(
    ("ZO/ALI", "Öz/Ali", 1, "OZ/ALI"),
    ("MLULER/JRUGEN", "Müller/Jürgen", 2, "MULLER/JURGEN"),
    ("AGEURO/SERGIO", "Agüero/Sergio", 1, "AGUERO/SERGIO"),
    ("BAERG/JO", "Åberg/Jo", 1, "ABERG/JO"),
    ("MLLER/HANS", "Müller/Hans", 1, "MULLER/HANS"),
    ("MUELLER/HNAS", "Müller/Hans", 1, "MUELLER/HANS"),
    ("ÖZ/ALI", "Zo/Ali", 1, "ZO/ALI"),
  )

  interview = conduct(call(booked, printed))
  expect (interview.now.changes(), interview.ruling?.ticket.line() else "") == (count, line)
  expect remedy_and_fee(call(booked, printed)) == (Remedy.respell, 0)
}

// Letters that spell a title.

test "the start of a surname isn't a title, so Mr. Son doesn't get Mr. Masterson's booking" {
  (booked, printed) = ("MASTERSON/DAVID MR", each("Son/David", "Song/David"))
  undocumented = Answers { ..routine, explanation: :undocumented }
  expect remedy_and_fee(call(booked, printed, answers: undocumented)) == (:refuse(:name), 0)
  expect remedy_and_fee(call(booked, printed, answers: explained_by(:legal_change)))
    == (:rename(:legal_change), 30)
}

test "two letters in front of a surname are a misspelling, even if they spell a title" {
  (booked, printed) = each(("DRAKE/JOHN", "Ake/John"), ("MRSMITH/JOHN", "Smith/John"))
  expect remedy_and_fee(call(booked, printed)) == (:respell, 0)
  expect remedy_and_fee(call(booked, printed, answers: Answers { has_same_birth_date: false }))
    == (:refuse(:birth_date), 0)
}

test "a title that's joined to the given names or the end of the line is free in either field" {
  expect remedy_and_fee(call(each("MRJOHN/SMITH", "JOHN/SMITHMR"), "Smith/John")) == (:rearrange, 0)
}

test "a title that's joined to the first name is counted if another word follows" {
  partner = Answers { ..routine, has_partner_flight: true }
  found = call("SMITH/JOHNMR JR", "Smith/John Jr.", answers: partner)
  expect conduct(found).now.changes() == 2 and remedy_and_fee(found) == (:respell, 50)
  expect conduct(found).ruling?.ticket.line() == "SMITH/JOHN JR"
}

test "a last letter is only taken for the start of a title on a full line" {
  full = call("FEATHERSTONEHAUGH/ANDREAS", "Featherstonehaugh/Andrea", history: :unknown)
  expect conduct(full).asked == [] and remedy_and_fee(full) == (:leave, 0)
  expect conduct(call("SMITH/ANDREAS", "Smith/Andrea")).now.changes() == 1
}

test "a slip that spells a title, or is in one copy of a single name, is no misspelling" {
  (booked, printed, count) =
    each(("WAHYUNI/SIR", "Wahyuni/Sri", 3), ("SUKARNI/SUKARMI", "Sukarni", 7))
  found = call(booked, printed, answers: Answers { ..routine, explanation: :undocumented })
  expect conduct(found).now.changes() == count and remedy_and_fee(found) == (:refuse(:name), 0)
}

// Single names.

test "a person with a single name can reach every remedy" {
  expect remedy_and_fee(call("SARI/FNU", "Sari")) == (:leave, 0)
  expect remedy_and_fee(call("LNU/SARRI", "/Sari")) == (:respell, 0)
  expect remedy_and_fee(call("SARI/FNU", "Okafor/Sari", answers: explained_by(:marriage)))
    == (:rename(:marriage), 30)
  expect remedy_and_fee(call("OKAFOR/SARI", "Sari", answers: explained_by(:divorce)))
    == (:rename(:divorce), 30)
  expect remedy_and_fee(call("BUDI/FNU", "Sari", answers: Answers { explanation: :undocumented }))
    == (:refuse(:name), 0)
}

test "a single name isn't charged or turned away over its filler" {
  (booked, printed) = each(
    ("MUHAMMAD RIZKY PUTRA/UNKNOW", "Muhammad Rizky Putra"),
    ("MUHAMMAD RIZKY PRATAMA/MR FN", "Muhammad Rizky Pratama"),
    ("SUKARNO/NOFIRSTNAME", "Sukarno"),
    ("NOLASTNAME/SUKARNO", "Sukarno"),
  )

  answers = Answers { has_partner_flight: true }
  expect remedy_and_fee(call(booked, printed, history: :unknown, answers: answers))
    == (Remedy.leave, 0)
}

test "a slip beside a cut filler is corrected, and what only looks like a filler is refused" {
  slip = call("MUHAMMAD RIZKY PUTRO/UNKNOW", "Muhammad Rizky Putra")
  expect remedy_and_fee(slip) == (Remedy.respell, 0)
  expect conduct(slip).ruling?.ticket.line() == "MUHAMMAD RIZKY PUTRA/FNU"

  (booked, printed) = each(("MUHAMMAD RIZKY PUTRA/UNK", "Muhammad Rizky Putra"), ("LI/NA", "Li"))
  answers = Answers { ..routine, explanation: :undocumented }
  expect remedy_and_fee(call(booked, printed, answers: answers)) == (Remedy.refuse(:name), 0)
}

test "the start of a single name is only a repeat if it fills the line" {
  printed = "Muhammad Rizky Putra"
  expect remedy_and_fee(call("MUHAMMAD RIZKY PUTRA/MUHAMM", printed)) == (:leave, 0)
  answers = Answers { ..routine, explanation: :undocumented }
  short = call("MUHAMMAD RIZKY PUTRA/MUHAM", printed, answers: answers)
  expect conduct(short).now.changes() == 5 and remedy_and_fee(short) == (:refuse(:name), 0)
}

test "a cut filler doesn't make a corrected single name look renamed" {
  history = began_as("WOLFESCHLEGELSTEI/FNU")
  filler = each("UNKNOWN", "UNKN")
  found = call("WOLFESCHLEGELSTEINHA/{filler}", "Wolfeschlegelsteinhausen", history: history)
  expect conduct(found).asked == [:earlier_changes, :original_name, :reason]
}
