// One field of the booking, lined up with the letters of the passport that belong there.
import ./lineup {
  Field, Step, count_changes, has_half_of, is_recognizable, line_up_keeping_spelling,
}
import ./name { Letter }
import ./slot { Ending, Slot }

pub type Pairing {
  pub readonly slot: Slot,
  pub readonly ending: Ending,
  pub readonly booked: List<Letter>,
  pub readonly passport: List<Letter>,
  pub readonly steps: List<Step>,
}
  claim every step in @steps { step.is_within(@booked.size, @passport.size) }

pub fn pair(slot: Slot, ending: Ending, booked: Field, passport: Field) -> Pairing {
  Pairing {
    slot,
    ending,
    booked: booked.letters,
    passport: passport.letters,
    steps: line_up_keeping_spelling(booked, passport),
  }
}

pub fn Pairing.changes(self) -> Int { count_changes(@steps) }

pub fn Pairing.booked_letters(self, step: Step) -> [Letter] {
  @booked[step.from.booked..step.to.booked]
}

pub fn Pairing.passport_letters(self, step: Step) -> [Letter] {
  @passport[step.from.passport..step.to.passport]
}

// The first name and the surname are each judged alone too, or the letters that they share a field
// with would turn TOM MICHAEL into Ann Michael.
pub fn Pairing.keeps_enough(self) -> Bool {
  is_recognizable(@steps)
    and has_half_of(:first, @passport, @steps)
    and has_half_of(:surname, @passport, @steps)
}

pub fn Pairing.cuts_more_than_middle_names(self) -> Bool {
  @steps.any(step => {
    step.move == :passport_only(:cut_off)
      and @passport_letters(step).any(letter => letter.part != :middle and not letter.is_optional)
  })
}

pub fn Pairing.booked_with_hyphens(self) -> List<Letter> {
  claim result.size == @booked.size and every at, letter in @booked {
    result[at] == letter
      or (letter.gap == :space and result[at] == Letter { ..letter, gap: :hyphen })
  }

  var letters = copy @booked
  for at, letter in @booked {
    faces_hyphen = @steps.any(step => {
      step.move == :same
        and step.from.booked == at
        and @passport_letters(step).any(it => it.gap == :hyphen)
    })

    if letter.gap == :space and faces_hyphen { letters[at].gap = :hyphen }
  }

  letters
}
