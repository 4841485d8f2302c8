// Initials that are joined to the first name or run together, as in JOHNA or JOHN MD. This offers
// the excuses for them, and then finds those that a line-up has relied on.
import ./excuses_spec { spares_own_letters }
import ./formatting_spec { is_middle_name }
import ./lineup { Excuse, Field, Step }
import ./name { Letter, Part, word_spans }
import ./pairing { Pairing, pair }
import ./pairing_spec { is_joined_initial, rests_on_joined_initial }
import ./slot { Ending, Slot }

// Adds the excuses for one joined initial, and then for several, wherever they save a change.
pub fn with_excuses(slot: Slot, ending: Ending, booked: Field, take passport: Field) -> Field {
  claim result.letters == old passport.letters
  claim every it in old passport.excuses { result.excuses.has(it) }
  claim if spares_own_letters(old passport.excuses, old passport.letters) {
    spares_own_letters(result.excuses, result.letters)
  }

  with_one = with_initials(slot, ending, booked, passport, are_several: false) else passport
  with_initials(slot, ending, booked, with_one, are_several: true) else with_one
}

// Lets the next given names be just initials, if the booking has one joined to the first name, or
// several run together after it. That's only offered where it saves a change, since it costs the
// caller a question.
fn with_initials(
  slot: Slot,
  ending: Ending,
  booked: Field,
  passport: Field,
  are_several: Bool,
) -> Field? {
  claim if result is some(field) {
    field.letters == passport.letters and every it in passport.excuses { field.excuses.has(it) }
  }

  claim if result is some(field) and spares_own_letters(passport.excuses, passport.letters) {
    spares_own_letters(field.excuses, passport.letters)
  }

  names = next_given_names(passport.letters)
  (first_name_end, _) = try names.first()
  places = places_of_initials(booked, passport.letters, names)
    .filter(((from, to)) => (to - from > 1) == are_several)
  count = try places.map(((from, to)) => to - from).max()

  // Of excuses that cost the same the first wins, so MAL is three initials for Michael Al Lee.
  rests = after_initials(passport.letters, count)
  shortened = Field { ..passport, excuses: rests + passport.excuses }
  pairing = pair(slot, ending, booked, shortened)
  initial = try relied_on(pairing).first()
  is_in_place = places.any(((from, to)) => {
    from <= initial.from.booked < to and is_next_to_first_name(pairing, from, first_name_end)
  })

  if is_in_place and pairing.changes() < pair(slot, ending, booked, passport).changes() {
    shortened
  } else {
    none
  }
}

// Returns the start and the end of each of the middle names that directly follow the first name.
fn next_given_names(letters: [Letter]) -> List<(Size, Size)> {
  claim every name in result { is_middle_name(letters, name.0, name.1) }

  var names = List<(Size, Size)>()
  for (from, to) in word_spans(letters) {
    is_next = from > 0 and (letters[from - 1].part == :first or names.last()?.1 == from)
    if is_next and letters[from..to].all(it => it.part == :middle) { names.push((from, to)) }
  }

  names
}

// Excuses all but the initials of the first `count` of those names.
fn after_initials(letters: [Letter], count: Int) -> List<Excuse> {
  claim every excuse in result {
    excuse.to <= letters.size and every at in excuse.from..excuse.to { letters[at].part == :middle }
  }

  var found = List<Excuse>()
  for at, (from, to) in next_given_names(letters) {
    if at < count and from + 1 < to {
      found.push(Excuse { from: from + 1, to, quirk: :middle_name })
    }
  }

  found
}

// Whether only a title or stray letters come between the first name and this place on the booking.
// So the A of JOHN LISA isn't next to it. In the passport, the first name stops at `end`.
fn is_next_to_first_name(pairing: Pairing, place: Int, end: Int) -> Bool {
  last = pairing.steps.last_where(step => {
    step.move is :same | :replaced | :transposed and step.to.passport <= end
  }) else return false

  last.to.booked <= place and pairing.steps.all(step => {
    is_between = last.to.booked <= step.from.booked < place
    is_stray = step.move != :same and is_joined_on(pairing, step)
    not is_between or is_stray or step.move == :booked_only(:title)
  })
}

// Returns the start and the end of each run of booked letters that are the initials of the first so
// many `names`. One initial has to be joined to a word.
fn places_of_initials(
  booked: Field,
  printed: [Letter],
  names: [(Size, Size)],
) -> List<(Size, Size)> {
  var places = List<(Size, Size)>()
  for from, first in booked.letters {
    for at, (start, end) in names {
      letter = booked.letters.get(from + at) else break
      if not letter.matches(printed[start]) or (at > 0 and letter.gap == :space) { break }
      to = from + at + 1
      if (at > 0 or first.gap != :space) and may_end_initials(booked, to, printed[end..]) {
        places.push((from, to))
      }
    }
  }

  places
}

// Only a title or a later name is joined on after initials. So the E of PAULETTE isn't the initial
// of Paul Edward.
fn may_end_initials(booked: Field, at: Size, later: [Letter]) -> Bool {
  next = booked.letters.get(at) else return true
  next.gap == :space
    or booked.excuses.any(excuse => excuse.from == at and excuse.quirk == :title)
    or later.any(it => it.gap == :space and next.matches(it))
}

// Returns the steps in which a letter stands for the whole of a given name, and is joined to the
// first name or to another initial.
pub fn relied_on(pairing: Pairing) -> List<Step> {
  claim result.is_empty() != rests_on_joined_initial(pairing)

  var found = List<Step>()
  words = word_spans(pairing.passport)
  for at, (from, to) in words {
    invariant found.is_empty()
      == every word in words[..at] { not is_joined_initial(pairing, word.0, word.1) }

    if pairing.passport[from].part != :middle or not leaves_out(pairing, from + 1, to) { continue }
    is_shortened = from + 1 < to and pairing.steps.any(step => {
      step.move == :passport_only(:middle_name) and step.from.passport == from + 1
    })

    initial = pairing.steps.first_where(step => {
      step.move == :same
        and step.from.passport == from
        and ((is_joined_on(pairing, step) and (is_shortened or follows_first_name(pairing, from)))
          or (is_shortened and runs_into_next_name(pairing, step)))
    })

    if initial is some(step) { found.push(step) }
  }

  found
}

fn is_joined_on(pairing: Pairing, step: Step) -> Bool {
  pairing.booked_letters(step).all(letter => letter.gap != :space)
}

fn runs_into_next_name(pairing: Pairing, step: Step) -> Bool {
  pairing.steps.any(
    next => next.move == :same
      and next.from.booked == step.to.booked
      and is_joined_on(pairing, next)
  )
}

// A middle name that's left out doesn't come between them on the booking.
fn follows_first_name(pairing: Pairing, at: Int) -> Bool {
  pairing.passport.get(at - 1)?.part == some(Part.first)
    or pairing.steps.any(
      step => step.move == :passport_only(:middle_name) and step.to.passport == at
    )
}

fn leaves_out(pairing: Pairing, from: Int, to: Int) -> Bool {
  pairing.steps.all(step => {
    is_inside = from <= step.from.passport < to and step.from.passport < step.to.passport
    not is_inside or step.move is :passport_only(:middle_name | :accent)
  })
}
