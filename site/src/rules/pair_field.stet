// Pairs one field of the booking with some of the passport's letters, as a whole name or a cut one.
import ./excuses
import ./excuses_spec { is_marked, spares_own_letters }
import ./formatting_proof { formatting_is_explained, is_formatted_with }
import ./formatting_spec { field_of, is_formatted, room_in }
import ./joined_initials
import ./lineup { Field, Point, Step, count_changes, free_steps_find_letters, is_recognizable }
import ./lineup_spec { is_explained, is_lineup }
import ./name { Letter, Name }
import ./pairing { Pairing, pair }
import ./pairing_spec { has_own_letters, shares_opening }
import ./slot { Ending, Slot, is_full }
import ./title_marks

pub fn pair_field(booked: Name, slot: Slot, passport: [Letter]) -> Pairing {
  claim result == pair_ending(booked, slot, passport, result.ending)
  claim result.changes() <= pair_ending(booked, slot, passport, :whole).changes()
  claim if result.ending == :cut { field_of(booked, slot).size >= room_in(booked, slot) }
  claim if is_formatted(booked, slot, passport) { result.changes() == 0 }
  claim if result.changes() == 0 { shares_opening(field_of(booked, slot), passport) }
  claim if result.changes() == 0 {
    has_own_letters(result) != result.cuts_more_than_middle_names()
  }

  whole = pair_ending(booked, slot, passport, :whole)
  if not is_full(booked, slot) { return whole }

  cut = pair_ending(booked, slot, passport, :cut)
  if cost(cut) < cost(whole) and not takes_title_for_name(booked, cut) { cut } else { whole }
}

// A joined initial costs the caller a question.
fn cost(pairing: Pairing) -> (Int, Int) {
  (pairing.changes(), joined_initials.relied_on(pairing).size)
}

// ALEXANDR may be the start of Alexandra, but ALEXMR is no misspelling of it.
fn takes_title_for_name(booked: Name, cut: Pairing) -> Bool {
  cut.changes() > 0 and excuses.titles_at_cut(booked, cut.slot, cut.passport).any(title => {
    not is_recognizable(cut.steps.filter(step => title.from <= step.from.booked < title.to))
  })
}

// The count can't be too low, since every letter is accounted for. Nor can it miss a way for
// formatting to explain the whole field.
fn pair_ending(booked: Name, slot: Slot, passport: [Letter], ending: Ending) -> Pairing {
  spec sides = fields(booked, slot, passport, ending)
  claim is_lineup(sides.0, sides.1, result.steps)
  claim every steps: List<Step> {
    if is_lineup(sides.0, sides.1, steps) and count_changes(steps) == 0 { result.changes() == 0 }
  }

  claim if is_formatted_with(booked, slot, passport, ending) { result.changes() == 0 }
  claim if result.changes() == 0 {
    has_own_letters(result) != result.cuts_more_than_middle_names()
  }

  claim if result.changes() == 0 { shares_opening(field_of(booked, slot), passport) }

  (booked_field, passport_field) = fields(booked, slot, passport, ending)
  pairing = pair(slot, ending, booked_field, passport_field)
  spec end = Point { booked: booked_field.letters.size, passport: passport.size }
  prove if pairing.changes() == 0 { shares_opening(booked_field.letters, passport) } by {
    free_steps_find_letters(booked_field, passport_field, pairing.steps, end)
  }

  pairing
}

// Returns the two sides to line up, each with its excuses.
pub fn fields(booked: Name, slot: Slot, passport: [Letter], ending: Ending) -> (Field, Field) {
  claim if is_formatted_with(booked, slot, passport, ending) {
    is_explained(result.0, result.1, result.0.letters.size, result.1.letters.size)
  }

  claim result.1.letters == passport and spares_own_letters(result.1.excuses, passport)
  claim is_marked(result.0.letters, field_of(booked, slot))

  booked_field = Field {
    letters: title_marks.for_pairing(booked, slot, passport),
    excuses: excuses.for_booking(booked, slot, passport, ending),
  }

  plain = Field { letters: passport, excuses: excuses.for_passport(passport, booked, slot, ending) }
  passport_field = joined_initials.with_excuses(slot, ending, booked_field, plain)
  proof formatting_is_explained(booked_field, passport_field, booked, slot, ending)
  (booked_field, passport_field)
}
