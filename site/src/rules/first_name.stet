// Judges a first name by itself, whatever became of the middle names on either side.
import ./comparison_spec { has_first_name, is_close, may_end_early }
import ./lineup { Excuse, Field, Step, count_changes, is_recognizable, line_up }
import ./lineup_spec { takes_from }
import ./name { Part, word_spans }
import ./policy { letter_limit }

// Returns how many letters are misspelled, or none if the booking has a different first name.
pub fn misspelled_letters(booked: Field, passport: Field) -> Int? {
  claim if result is not none { has_first_name(booked, passport) }

  // A name that was cut runs to the end of its field, so no middle name follows it.
  is_cut = passport.excuses.any(excuse => excuse.quirk == :cut_off)
  shorter = if is_cut { copy booked } else { without_middle_names(booked) }
  steps = line_up(shorter, passport)
  changes = count_changes(steps.filter(step => not adds_suffix(passport, step)))

  // A shared middle name doesn't make TOM MICHAEL a misspelling of Ann Michael.
  own_steps = steps.filter(step => {
    passport.letters[step.from.passport..step.to.passport].all(letter => letter.part == :first)
  })

  // JO ANN may be Joann, but ANN MARIE loses her whole first name to become Marie.
  used = steps
    .filter(step => step.move is not :booked_only(_))
    .flat_map(step => booked.letters[step.from.booked..step.to.booked])
  loses_first_word = word_spans(used) is [(_, size), _, ..] and changes >= size

  if changes > letter_limit or not is_recognizable(own_steps) or loses_first_word { return none }
  spec own = steps.filter(step => takes_from(passport.letters, step, :first))
  prove own.count(step => step.move is :replaced | :added)
    <= own_steps.count(step => step.move is :replaced | :removed | :added)
  prove own.count(step => step.move is :same | :transposed)
    >= own_steps.count(step => step.move is :same | :transposed)

  // This is the line-up that the claim asks for.
  prove may_end_early(shorter, booked) and is_close(shorter, passport, steps)
  changes
}

fn adds_suffix(passport: Field, step: Step) -> Bool {
  step.move == :added and passport.letters.get(step.from.passport)?.part == some(Part.suffix)
}

// Lets the field end after any word of the name.
fn without_middle_names(booked: Field) -> Field {
  claim may_end_early(result, booked)

  start = booked.letters.find_where(letter => letter.part != :title) else return booked
  endings = word_spans(booked.letters)
    .filter(((from, _)) => from > start)
    .map(((from, _)) => Excuse { from, to: booked.letters.size, quirk: :middle_name })
  Field { ..booked, excuses: booked.excuses + endings }
}
