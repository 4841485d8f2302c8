// Says what a comparison's answers mean, without the code that works them out. None of this is run.
import ./compare { Comparison }
import ./lineup { Field, Step }
import ./lineup_spec { is_lineup }
import ./name { Letter, Part, is_between_words, is_word }
import ./pairing { Pairing }

// Of the letters in this part of the passport's name, the booking has at least as many as it lacks.
// Two that are in the wrong order count as one that it has.
pub spec fn keeps_half(passport: [Letter], steps: [Step], part: Part) -> Bool {
  own = steps.filter(step => takes_from(passport, step, part))
  own.count(step => step.move is :replaced | :added)
    <= own.count(step => step.move is :same | :transposed)
}

pub spec fn takes_from(passport: [Letter], step: Step, part: Part) -> Bool {
  step.from.passport < min(step.to.passport, passport.size)
    and passport[step.from.passport].part == part
}

// The booking has every letter of the passport's name, apart from middle names and an accent's
// extra letter.
pub spec fn has_whole_name(comparison: Comparison) -> Bool {
  has_own_letters(comparison.surname) and has_own_letters(comparison.given)
}

pub spec fn has_own_letters(pairing: Pairing) -> Bool {
  every step in pairing.steps {
    step.move == :same or every at in step.from.passport..step.to.passport {
      pairing.passport[at].part == :middle or pairing.passport[at].is_optional
    }
  }
}

// The booking has the first letter of a middle name and no more of it, with no space before it.
// What comes before it in the passport is the first name, or a middle name that the booking lacks.
// If the name is longer than its initial, it's enough that any other name is joined to that letter.
pub spec fn rests_on_joined_initial(pairing: Pairing) -> Bool {
  any word: (Size, Size) { is_joined_initial(pairing, word.0, word.1) }
}

pub spec fn is_joined_initial(pairing: Pairing, from: Int, to: Int) -> Bool {
  (printed, steps) = (pairing.passport, pairing.steps)
  if not is_word(printed, from, to) or printed[from].part != :middle { return false }

  is_joined = any step in steps {
    step.move == :same
      and step.from.passport == from
      and every at in step.from.booked..step.to.booked { pairing.booked[at].gap != :space }
  }

  is_alone = every step in steps {
    if from < step.from.passport < min(to, step.to.passport) {
      step.move is :passport_only(:middle_name | :accent)
    }
  }

  follows_omission = any step in steps {
    step.move == :passport_only(:middle_name) and step.to.passport == from
  }

  is_shortened = from + 1 < to and any step in steps {
    step.move == :passport_only(:middle_name) and step.from.passport == from + 1
  }

  runs_on = any step in steps {
    step.move == :same and step.from.passport == from and any next in steps {
      next.move == :same
        and next.from.booked == step.to.booked
        and every at in next.from.booked..next.to.booked { pairing.booked[at].gap != :space }
    }
  }

  follows_first_name = follows_omission or (from > 0 and printed[from - 1].part == :first)
  is_alone and ((is_joined and follows_first_name) or (is_shortened and (is_joined or runs_on)))
}

// Once any words at its end are set aside, and any suffix that it lacks, the booked field is within
// three letters of the passport's, and has at least half of its first name. No word is set aside
// after a cut.
pub spec fn has_first_name(booked: Field, passport: Field) -> Bool {
  is_cut = any excuse in passport.excuses { excuse.quirk == :cut_off }
  any shorter: Field {
    any steps: List<Step> {
      may_end_early(shorter, booked)
        and (shorter == booked or not is_cut)
        and is_close(shorter, passport, steps)
    }
  }
}

pub spec fn may_end_early(shorter: Field, booked: Field) -> Bool {
  shorter.letters == booked.letters and every excuse in shorter.excuses {
    is_ending = excuse.from > 0
      and is_between_words(booked.letters, excuse.from)
      and excuse.to == booked.letters.size
    is_ending or booked.excuses.has(excuse)
  }
}

pub spec fn is_close(booked: Field, passport: Field, steps: [Step]) -> Bool {
  counted =
    steps.filter(step => not (step.move == :added and takes_from(passport.letters, step, :suffix)))
  is_lineup(booked, passport, steps)
    and counted.count(step => step.move is :replaced | :transposed | :removed | :added) <= 3
    and keeps_half(passport.letters, steps, :first)
}
