// A booked name that has been lined up with a passport's, and what can be said of the difference.
import ./arrangement { Layout }
import ./comparison_spec { shows_first_name }
import ./first_name
import ./joined_initials
import ./lineup { Move }
import ./lineup_spec { keeps_half }
import ./name { Letter, Name, joined }
import ./pair_field { fields, pair_field }
import ./pairing { Pairing }
import ./pairing_spec { rests_on_joined_initial }
import ./policy { letter_limit }
import ./slot { Ending }

// `booked` has its titles marked.
pub data Comparison { booked: Name, layout: Layout, surname: Pairing, given: Pairing }

// One counted change. A side is empty if the letter is only on the other.
pub data Edit { booked: Text, passport: Text }
pub Edit is Ordered

pub fn Comparison.pairings(self) -> List<Pairing> { [@surname, @given] }

pub fn Comparison.changes(self) -> Int { @surname.changes() + @given.changes() }

// Whether nothing is counted, and no name is in the wrong field.
pub fn Comparison.matches_in_place(self) -> Bool { @changes() == 0 and @layout == :straight }

pub fn Comparison.has_joined_initial(self) -> Bool {
  claim result == (rests_on_joined_initial(@surname) or rests_on_joined_initial(@given))

  not (joined_initials.relied_on(@surname).is_empty()
    and joined_initials.relied_on(@given).is_empty())
}

// Whether the booking is taken to have lost the end of a first name, a surname or a suffix.
pub fn Comparison.cuts_more_than_middle_names(self) -> Bool {
  @surname.cuts_more_than_middle_names() or @given.cuts_more_than_middle_names()
}

// Whether the difference is small enough to be a matter of spelling.
pub fn Comparison.is_small(self) -> Bool {
  claim if result { @changes() <= 3 }
  claim if @changes() == 0 { result }

  // So TOM can't become ANN, nor NG become WU, whatever else is in the field.
  claim if result {
    keeps_half(@surname.passport, @surname.steps, :first)
      and keeps_half(@given.passport, @given.steps, :first)
  }

  claim if result {
    keeps_half(@surname.passport, @surname.steps, :surname)
      and keeps_half(@given.passport, @given.steps, :surname)
  }

  @changes() <= letter_limit and @surname.keeps_enough() and @given.keeps_enough()
}

// Whether the first name itself is at most misspelled, as it is after a marriage.
pub fn Comparison.keeps_first_name(self) -> Bool {
  claim if result {
    shows_first_name(@booked, @surname) and shows_first_name(@booked, @given)
  }

  @keeps_first_name_in(@surname) and @keeps_first_name_in(@given)
}

fn Comparison.keeps_first_name_in(self, pairing: Pairing) -> Bool {
  claim if result { shows_first_name(@booked, pairing) }

  if pairing.changes() == 0 or pairing.passport.all(letter => letter.part != :first) { return true }

  misspelled = misspelled_in_first_name(@booked, pairing, :whole)
    else misspelled_in_first_name(@booked, pairing, pairing.ending)
    else return false

  // The surname JONES is no misspelling of Jane, if the other field has some other name.
  misspelled == 0
    or pairing.slot == :given
    or @given.changes() == 0
    or pair_field(@booked, :given, []).changes() == 0
}

fn misspelled_in_first_name(booked: Name, pairing: Pairing, ending: Ending) -> Int? {
  (ours, theirs) = fields(booked, pairing.slot, pairing.passport, ending)
  first_name.misspelled_letters(ours, theirs)
}

pub fn Comparison.edits(self) -> List<Edit> {
  @pairings().flat_map(pairing => {
    pairing.steps.filter(step => step.move.changes() > 0).map(step => Edit {
      booked: joined(step.without_skipped(pairing.booked_letters(step))),
      passport: joined(step.without_skipped(pairing.passport_letters(step))),
    })
  })
}

// Returns what the line-up did with one of the passport's letters.
pub fn Comparison.move_for(self, letter: Letter) -> Move? {
  for pairing in [@surname, @given] {
    for step in pairing.steps {
      letters = pairing.passport_letters(step)
      if not letters.any(it => it.id == letter.id) { continue }
      is_skipped = not step.without_skipped(letters).any(it => it.id == letter.id)
      return if is_skipped { Move.passport_only(:accent) } else { step.move }
    }
  }

  none
}

// A booking has a space for each hyphen. This puts back those that the passport has.
pub fn Comparison.booked_with_hyphens(self) -> Name {
  Name { surname: @surname.booked_with_hyphens(), given: @given.booked_with_hyphens() }
}
