// Says what one field's line-up shows, without the code that works it out. None of this is run.
import ./name { Letter, is_word }
import ./pairing { Pairing }

pub spec fn has_own_letters(pairing: Pairing) -> Bool {
  every step in pairing.steps {
    step.move == :same or every at in step.from.passport..step.to.passport {
      pairing.passport[at].part == :middle or pairing.passport[at].is_optional
    }
  }
}

// The booking has each of the first four letters somewhere, unless it may be left out.
pub spec fn shares_opening(booked: [Letter], printed: [Letter]) -> Bool {
  every at, letter in printed {
    at >= 4
      or letter.is_optional
      or letter.part == :middle
      or any it in booked { it.code == letter.code }
  }
}

// The booking has the first letter of a middle name and no more of it, with no space before it.
// What comes before it in the passport is the first name, or a middle name that the booking lacks.
// If the name is longer than its initial, it's enough that any other name is joined to that letter.
pub spec fn rests_on_joined_initial(pairing: Pairing) -> Bool {
  any word: (Size, Size) { is_joined_initial(pairing, word.0, word.1) }
}

pub spec fn is_joined_initial(pairing: Pairing, from: Int, to: Int) -> Bool {
  (printed, steps) = (pairing.passport, pairing.steps)
  if not is_word(printed, from, to) or printed[from].part != :middle { return false }

  is_joined = any step in steps {
    step.move == :same
      and step.from.passport == from
      and every at in step.from.booked..step.to.booked { pairing.booked[at].gap != :space }
  }

  is_alone = every step in steps {
    if from < step.from.passport < min(to, step.to.passport) {
      step.move is :passport_only(:middle_name | :accent)
    }
  }

  follows_omission = any step in steps {
    step.move == :passport_only(:middle_name) and step.to.passport == from
  }

  is_shortened = from + 1 < to and any step in steps {
    step.move == :passport_only(:middle_name) and step.from.passport == from + 1
  }

  runs_on = any step in steps {
    step.move == :same and step.from.passport == from and any next in steps {
      next.move == :same
        and next.from.booked == step.to.booked
        and every at in next.from.booked..next.to.booked { pairing.booked[at].gap != :space }
    }
  }

  follows_first_name = follows_omission or (from > 0 and printed[from - 1].part == :first)
  is_alone and ((is_joined and follows_first_name) or (is_shortened and (is_joined or runs_on)))
}
