// Says what a comparison's answers mean, without the code that works them out. None of this is run.
import ./comparison { Comparison }
import ./lineup { Field, Step }
import ./lineup_spec { is_lineup, keeps_half, takes_from }
import ./name { Name, is_between_words }
import ./pair_field { fields }
import ./pairing { Pairing }
import ./pairing_spec { has_own_letters }

// The booking has every letter of the passport's name, apart from middle names and an accent's
// extra letter.
pub spec fn has_whole_name(comparison: Comparison) -> Bool {
  has_own_letters(comparison.surname) and has_own_letters(comparison.given)
}

pub spec fn shows_first_name(booked: Name, pairing: Pairing) -> Bool {
  if pairing.changes() > 0 and any letter in pairing.passport { letter.part == :first } {
    whole = fields(booked, pairing.slot, pairing.passport, :whole)
    chosen = fields(booked, pairing.slot, pairing.passport, pairing.ending)
    has_first_name(whole.0, whole.1) or has_first_name(chosen.0, chosen.1)
  } else {
    true
  }
}

// Once any words at its end are set aside, and any suffix that it lacks, the booked field is within
// three letters of the passport's, and has at least half of its first name. No word is set aside
// after a cut.
pub spec fn has_first_name(booked: Field, passport: Field) -> Bool {
  is_cut = any excuse in passport.excuses { excuse.quirk == :cut_off }
  any shorter: Field {
    any steps: List<Step> {
      may_end_early(shorter, booked)
        and (shorter == booked or not is_cut)
        and is_close(shorter, passport, steps)
    }
  }
}

pub spec fn may_end_early(shorter: Field, booked: Field) -> Bool {
  shorter.letters == booked.letters and every excuse in shorter.excuses {
    is_ending = excuse.from > 0
      and is_between_words(booked.letters, excuse.from)
      and excuse.to == booked.letters.size
    is_ending or booked.excuses.has(excuse)
  }
}

pub spec fn is_close(booked: Field, passport: Field, steps: [Step]) -> Bool {
  counted =
    steps.filter(step => not (step.move == :added and takes_from(passport.letters, step, :suffix)))
  is_lineup(booked, passport, steps)
    and counted.count(step => step.move is :replaced | :transposed | :removed | :added) <= 3
    and keeps_half(passport.letters, steps, :first)
}
