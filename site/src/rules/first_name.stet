// Judges a first name by itself, whatever became of the middle names on either side.
import ./lineup { Excuse, Field, count_changes, is_recognizable, line_up }
import ./name { word_spans }
import ./policy { letter_limit }

// Returns how many letters are misspelled, or none if the booking has a different first name.
pub fn misspelled_letters(booked: Field, passport: Field) -> Int? {
  steps = line_up(without_middle_names(booked), passport)
  changes = count_changes(steps)

  // A shared middle name doesn't make TOM MICHAEL a misspelling of Ann Michael.
  own_steps = steps.filter(step => {
    passport.letters[step.from.passport..step.to.passport].all(letter => letter.part == :first)
  })

  // JO ANN may be Joann, but ANN MARIE loses her whole first name to become Marie.
  used = steps
    .filter(step => step.move is not :booked_only(_))
    .flat_map(step => booked.letters[step.from.booked..step.to.booked])
  loses_first_word = word_spans(used) is [(_, size), _, ..] and changes >= size

  if changes <= letter_limit and is_recognizable(own_steps) and not loses_first_word {
    changes
  } else {
    none
  }
}

// Lets the field end after any word of the name.
fn without_middle_names(booked: Field) -> Field {
  start = booked.letters.find_where(letter => letter.part != :title) else return booked
  endings = word_spans(booked.letters)
    .filter(((from, _)) => from > start)
    .map(((from, _)) => Excuse { from, to: booked.letters.size, quirk: :middle_name })
  Field { ..booked, excuses: booked.excuses + endings }
}
