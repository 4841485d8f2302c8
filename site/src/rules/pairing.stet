// One field of the booking, lined up with the letters of the passport that belong there.
import ./excuses { Ending, Slot }
import ./lineup { Field, Step, count_changes, has_half_of, is_recognizable, line_up }
import ./name { Letter }

pub type Pairing {
  pub readonly slot: Slot,
  pub readonly ending: Ending,
  pub readonly booked: List<Letter>,
  pub readonly passport: List<Letter>,
  pub readonly steps: List<Step>,
}
  claim every step in @steps { step.is_within(@booked.size, @passport.size) }

pub fn pair(slot: Slot, ending: Ending, booked: Field, passport: Field) -> Pairing {
  Pairing {
    slot,
    ending,
    booked: booked.letters,
    passport: passport.letters,
    steps: line_up_for_ticket(booked, passport),
  }
}

pub fn Pairing.changes(self) -> Int { count_changes(@steps) }

pub fn Pairing.booked_letters(self, step: Step) -> [Letter] {
  @booked[step.from.booked..step.to.booked]
}

pub fn Pairing.passport_letters(self, step: Step) -> [Letter] {
  @passport[step.from.passport..step.to.passport]
}

// The first name and the surname are each judged alone too, or the letters that they share a field
// with would turn TOM MICHAEL into Ann Michael.
pub fn Pairing.keeps_enough(self) -> Bool {
  is_recognizable(@steps)
    and has_half_of(:first, @passport, @steps)
    and has_half_of(:surname, @passport, @steps)
}

pub fn Pairing.cuts_more_than_middle_names(self) -> Bool {
  @steps.any(step => {
    step.move == :passport_only(:cut_off)
      and @passport_letters(step).any(letter => letter.part != :middle and not letter.is_optional)
  })
}

pub fn Pairing.booked_with_hyphens(self) -> List<Letter> {
  claim result.size == @booked.size and every at, letter in @booked {
    result[at] == letter
      or (letter.gap == :space and result[at] == Letter { ..letter, gap: :hyphen })
  }

  var letters = copy @booked
  for at, letter in @booked {
    faces_hyphen = @steps.any(step => {
      step.move == :same
        and step.from.booked == at
        and @passport_letters(step).any(it => it.gap == :hyphen)
    })

    if letter.gap == :space and faces_hyphen { letters[at].gap = :hyphen }
  }

  letters
}

// The line-up decides how an accent is entered. A wide swap only changes that if it saves a change,
// so SROEEN becomes SOEREN for Sören, though SOREN is as near.
fn line_up_for_ticket(booked: Field, passport: Field) -> List<Step> {
  steps = line_up(booked, passport)
  if not steps.any(step => step.is_wide_swap()) { return steps }
  narrow = line_up(booked, passport, avoids_wide_swaps: true)
  is_same_spelling = extra_letters_used(steps, passport) == extra_letters_used(narrow, passport)
  if is_same_spelling { steps } else { narrow }
}

fn extra_letters_used(steps: [Step], passport: Field) -> List<Letter> {
  steps
    .filter(step => step.move is :same | :replaced | :transposed)
    .flat_map(step => without_skipped(step, passport.letters[step.from.passport..step.to.passport]))
    .filter(letter => letter.is_optional)
}

// Leaves out an accent's extra letter that comes between two swapped ones.
pub fn without_skipped(step: Step, letters: [Letter]) -> List<Letter> {
  if step.move == :transposed and letters is [first, _, last] { [first, last] } else { letters }
}
