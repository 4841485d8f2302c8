// Compares a booked name with a passport's, trying each way that its words could fill the fields.
import ./arrangement { Arrangement, Layout, as_printed, rearrangements }
import ./arrangement_spec { has_arrangement, has_every_letter, is_arrangement }
import ./compare_spec {
  has_first_name, has_own_letters, has_whole_name, keeps_half, rests_on_joined_initial,
}
import ./excuses { Ending, Slot, spares_own_letters }
import ./first_name
import ./formatting_proof { formatting_is_explained, is_formatted_with, marking_keeps_formatting }
import ./formatting_spec { field_of, is_booked_from, is_formatted, room_in }
import ./joined_initials
import ./lineup {
  Field, Move, Point, Step, count_changes, free_steps_find_letters, is_recognizable,
}
import ./lineup_spec { is_explained, is_lineup }
import ./name { Letter, Name, joined, plainly }
import ./pairing { Pairing, pair, without_skipped }
import ./policy { least_room, letter_limit }

// `booked` has its titles marked.
pub data Comparison { booked: Name, layout: Layout, surname: Pairing, given: Pairing }

// One counted change. A side is empty if the letter is only on the other.
pub data Edit { booked: Text, passport: Text }
pub Edit is Ordered

pub fn Comparison.pairings(self) -> List<Pairing> { [@surname, @given] }

pub fn Comparison.changes(self) -> Int { @surname.changes() + @given.changes() }

pub fn Comparison.has_joined_initial(self) -> Bool {
  claim result == (rests_on_joined_initial(@surname) or rests_on_joined_initial(@given))

  not (joined_initials.relied_on(@surname).is_empty()
    and joined_initials.relied_on(@given).is_empty())
}

// Whether the booking is taken to have lost the end of a first name, a surname or a suffix.
pub fn Comparison.cuts_more_than_middle_names(self) -> Bool {
  @surname.cuts_more_than_middle_names() or @given.cuts_more_than_middle_names()
}

// Whether the difference is small enough to be a matter of spelling.
pub fn Comparison.is_small(self) -> Bool {
  claim if result { @changes() <= 3 }
  claim if @changes() == 0 { result }

  // So TOM can't become ANN, nor NG become WU, whatever else is in the field.
  claim if result {
    keeps_half(@surname.passport, @surname.steps, :first)
      and keeps_half(@given.passport, @given.steps, :first)
  }

  claim if result {
    keeps_half(@surname.passport, @surname.steps, :surname)
      and keeps_half(@given.passport, @given.steps, :surname)
  }

  @changes() <= letter_limit and @surname.keeps_enough() and @given.keeps_enough()
}

// Whether the first name itself is at most misspelled, as it is after a marriage.
pub fn Comparison.keeps_first_name(self) -> Bool {
  claim if result {
    shows_first_name(@booked, @surname) and shows_first_name(@booked, @given)
  }

  @keeps_first_name_in(@surname) and @keeps_first_name_in(@given)
}

fn Comparison.keeps_first_name_in(self, pairing: Pairing) -> Bool {
  claim if result { shows_first_name(@booked, pairing) }

  if pairing.changes() == 0 or pairing.passport.all(letter => letter.part != :first) { return true }

  misspelled = misspelled_in_first_name(@booked, pairing, :whole)
    else misspelled_in_first_name(@booked, pairing, pairing.ending)
    else return false

  // The surname JONES is no misspelling of Jane, if the other field has some other name.
  misspelled == 0
    or pairing.slot == :given
    or @given.changes() == 0
    or pair_field(@booked, :given, []).changes() == 0
}

fn misspelled_in_first_name(booked: Name, pairing: Pairing, ending: Ending) -> Int? {
  (ours, theirs) = fields(booked, pairing.slot, pairing.passport, ending)
  first_name.misspelled_letters(ours, theirs)
}

spec fn shows_first_name(booked: Name, pairing: Pairing) -> Bool {
  if pairing.changes() > 0 and any letter in pairing.passport { letter.part == :first } {
    whole = fields(booked, pairing.slot, pairing.passport, :whole)
    chosen = fields(booked, pairing.slot, pairing.passport, pairing.ending)
    has_first_name(whole.0, whole.1) or has_first_name(chosen.0, chosen.1)
  } else {
    true
  }
}

pub fn Comparison.edits(self) -> List<Edit> {
  @pairings().flat_map(pairing => {
    pairing.steps.filter(step => step.move.changes() > 0).map(step => Edit {
      booked: joined(without_skipped(step, pairing.booked_letters(step))),
      passport: joined(without_skipped(step, pairing.passport_letters(step))),
    })
  })
}

// Returns what the line-up did with one of the passport's letters.
pub fn Comparison.move_for(self, letter: Letter) -> Move? {
  for pairing in [@surname, @given] {
    for step in pairing.steps {
      letters = pairing.passport_letters(step)
      if not letters.any(it => it.id == letter.id) { continue }
      is_skipped = not without_skipped(step, letters).any(it => it.id == letter.id)
      return if is_skipped { Move.passport_only(:accent) } else { step.move }
    }
  }

  none
}

// A booking has a space for each hyphen. This puts back those that the passport has.
pub fn Comparison.booked_with_hyphens(self) -> Name {
  Name { surname: @surname.booked_with_hyphens(), given: @given.booked_with_hyphens() }
}

pub fn compare(booked: Name, passport: Name) -> Comparison {
  spec as_read = excuses.with_word_titles_marked(booked, passport)

  // No letter of the passport is left out of the comparison.
  claim has_every_letter(result.surname.passport, result.given.passport, passport)

  // Only the passport's whole words are moved, or its surname's last part, and its letters are
  // never shuffled.
  claim is_arrangement(result.surname.passport, result.given.passport, passport)

  // Both of the booking's fields are lined up in full.
  claim result.surname == pair_field(as_read, :surname, result.surname.passport)
  claim result.given == pair_field(as_read, :given, result.given.passport)

  // With nothing counted, only a cut can have taken a letter of the name itself.
  claim if result.changes() == 0 {
    has_whole_name(result) != result.cuts_more_than_middle_names()
  }

  // If any arrangement of the passport's words needs no change, then none is counted.
  claim if pair_up(as_read, as_printed(passport)).changes() == 0 { result.changes() == 0 }
  claim every arrangement in rearrangements(passport, as_read) {
    if pair_up(as_read, arrangement).changes() == 0 { result.changes() == 0 }
  }

  claim if result.changes() == 0 {
    shares_opening(as_read.surname, result.surname.passport)
      and shares_opening(as_read.given, result.given.passport)
  }

  // No other arrangement is tried.
  claim (result.surname.passport == passport.surname and result.given.passport == passport.given)
    or has_arrangement(
      rearrangements(passport, as_read),
      result.surname.passport,
      result.given.passport,
    )

  // Whatever the name is, none of the formatting that formatting_spec.stet describes is counted.
  claim every it: Arrangement {
    if is_booked_from(booked, passport, it.surname, it.given) { result.changes() == 0 }
  }

  marked = excuses.with_word_titles_marked(booked, passport)
  prove every it: Arrangement {
    if is_booked_from(booked, passport, it.surname, it.given) { is_formatted_as(marked, it) }
  } by {
    marking_keeps_formatting(marked, booked, :surname, it.surname)
    marking_keeps_formatting(marked, booked, :given, it.given)
  }

  tried = [as_printed(passport)] + rearrangements(passport, marked)
  (best, fewest) = best_of(marked, tried)

  // Two spellings may tie, and the accent's be the less believable. That mustn't raise the count.
  is_in_doubt = best.changes() > fewest and passport.has_extra_letters()
  if is_in_doubt and best_if_plain(booked, passport, tried) is some(it) {
    other = pair_up(marked, it)
    if other.changes() < best.changes() { return other }
  }

  best
}

// Returns the best of the believable comparisons, and the lowest count of any that it made.
fn best_of(marked: Name, tried: [Arrangement]) -> (Comparison, Int) {
  require tried.size > 0
  claim any it in tried { result.0 == pair_up(marked, it) }
  claim every it in tried {
    if pair_up(marked, it).changes() == 0 or is_formatted_as(marked, it) { result.0.changes() == 0 }
  }

  var best = pair_up(marked, tried[0])
  var fewest = best.changes()
  for at in 1..tried.size {
    invariant any it in tried { best == pair_up(marked, it) }
    invariant every it in tried[..at] {
      if pair_up(marked, it).changes() == 0 or is_formatted_as(marked, it) { best.changes() == 0 }
    }

    if best.changes() == 0 { break }
    other = pair_up(marked, tried[at])
    fewest = min(fewest, other.changes())
    if is_believable(other, tried[at].appended) and rank(other) < rank(best) { best = other }
  }

  (best, fewest)
}

// Finds the arrangement that would be chosen if each accent were its plain letter.
fn best_if_plain(booked: Name, passport: Name, tried: [Arrangement]) -> Arrangement? {
  claim if result is some(it) { tried.has(it) }

  plain = passport.plain()
  marked = excuses.with_word_titles_marked(booked, plain)
  (best, _) = best_of(marked, [as_printed(plain)] + rearrangements(plain, marked))
  tried.first_where(it => {
    plainly(it.surname) == best.surname.passport and plainly(it.given) == best.given.passport
  })
}

// Whether `compare` would count no letters. Nine travelers need many of these on each keystroke, so
// it drops most arrangements without lining them up.
pub fn is_match(booked: Name, passport: Name) -> Bool {
  claim if compare(booked, passport) returns full { result == (full.changes() == 0) }

  marked = excuses.with_word_titles_marked(booked, passport)
  if fits_as(marked, as_printed(passport)) { return true }
  prove if compare(booked, passport) returns full and full.changes() == 0 {
    full.surname.passport != passport.surname or full.given.passport != passport.given
  }

  others = rearrangements(passport, marked)
  for at, arrangement in others {
    invariant if compare(booked, passport) returns full and full.changes() == 0 {
      not has_arrangement(others[..at], full.surname.passport, full.given.passport)
    }

    if fits_as(marked, arrangement) { return true }
  }

  false
}

fn fits_as(booked: Name, arrangement: Arrangement) -> Bool {
  has_opening(booked.given, arrangement.given)
    and has_opening(booked.surname, arrangement.surname)
    and pair_field(booked, :given, arrangement.given).changes() == 0
    and pair_field(booked, :surname, arrangement.surname).changes() == 0
}

// Even a cut leaves a name's first letters, so a field that matches has each of them somewhere.
fn has_opening(booked: [Letter], printed: [Letter]) -> Bool {
  claim if shares_opening(booked, printed) { result }

  printed[..min(least_room, printed.size)].all(letter => {
    letter.is_optional or letter.part == :middle or booked.any(it => it.code == letter.code)
  })
}

spec fn shares_opening(booked: [Letter], printed: [Letter]) -> Bool {
  every at, letter in printed {
    at >= 4
      or letter.is_optional
      or letter.part == :middle
      or any it in booked { it.code == letter.code }
  }
}

spec fn is_formatted_as(booked: Name, arrangement: Arrangement) -> Bool {
  is_formatted(booked, :surname, arrangement.surname)
    and is_formatted(booked, :given, arrangement.given)
}

// Two unrelated names may happen to share more letters crosswise, which doesn't make them swapped.
fn is_believable(comparison: Comparison, appended: [Letter]) -> Bool {
  has_evidence = comparison.is_small()
    or comparison.surname.changes() == 0
    or comparison.given.changes() == 0
    or (comparison.layout != :regrouped and comparison.keeps_first_name())
  has_evidence and (comparison.changes() == 0 or shows_move(comparison, appended))
}

// An appended word and the name before it are each at most misspelled, or JANE ROSE would be three
// letters from Jane Jones. Nor may it make its field fit worse, as Ruiz would for a middle name
// LUZ.
fn shows_move(comparison: Comparison, appended: [Letter]) -> Bool {
  first = appended.first() else return true
  comparison.pairings().all(pairing => {
    start = pairing.passport.find_where(letter => letter.id == first.id) else return true
    unmoved = pair_field(comparison.booked, pairing.slot, pairing.passport[..start])
    is_recognizable(pairing.steps.filter(step => step.to.passport <= start))
      and is_recognizable(pairing.steps.filter(step => step.to.passport > start))
      and pairing.changes() <= unmoved.changes()
  })
}

fn rank(comparison: Comparison) -> (Bool, Bool, Int) {
  is_large = not comparison.is_small()
  (is_large, is_large and not comparison.keeps_first_name(), comparison.changes())
}

fn pair_up(booked: Name, arrangement: Arrangement) -> Comparison {
  claim result.surname.passport == arrangement.surname
    and result.given.passport == arrangement.given

  Comparison {
    booked,
    layout: arrangement.layout,
    surname: pair_field(booked, :surname, arrangement.surname),
    given: pair_field(booked, :given, arrangement.given),
  }
}

fn pair_field(booked: Name, slot: Slot, passport: [Letter]) -> Pairing {
  claim result == pair_ending(booked, slot, passport, result.ending)
  claim result.changes() <= pair_ending(booked, slot, passport, :whole).changes()
  claim if result.ending == :cut { field_of(booked, slot).size >= room_in(booked, slot) }
  claim if is_formatted(booked, slot, passport) { result.changes() == 0 }
  claim if result.changes() == 0 { shares_opening(field_of(booked, slot), passport) }

  whole = pair_ending(booked, slot, passport, :whole)
  if not excuses.is_full(booked, slot) { return whole }

  cut = pair_ending(booked, slot, passport, :cut)
  if cost(cut) < cost(whole) and not takes_title_for_name(booked, cut) { cut } else { whole }
}

// A joined initial costs the caller a question.
fn cost(pairing: Pairing) -> (Int, Int) {
  (pairing.changes(), joined_initials.relied_on(pairing).size)
}

// ALEXANDR may be the start of Alexandra, but ALEXMR is no misspelling of it.
fn takes_title_for_name(booked: Name, cut: Pairing) -> Bool {
  cut.changes() > 0 and excuses.titles_at_cut(booked, cut.slot, cut.passport).any(title => {
    not is_recognizable(cut.steps.filter(step => title.from <= step.from.booked < title.to))
  })
}

// The count can't be too low, since every letter is accounted for. Nor can it miss a way for
// formatting to explain the whole field.
fn pair_ending(booked: Name, slot: Slot, passport: [Letter], ending: Ending) -> Pairing {
  spec sides = fields(booked, slot, passport, ending)
  claim is_lineup(sides.0, sides.1, result.steps)
  claim every steps: List<Step> {
    if is_lineup(sides.0, sides.1, steps) and count_changes(steps) == 0 { result.changes() == 0 }
  }

  claim if is_formatted_with(booked, slot, passport, ending) { result.changes() == 0 }
  claim if result.changes() == 0 {
    has_own_letters(result) != result.cuts_more_than_middle_names()
  }

  claim if result.changes() == 0 { shares_opening(field_of(booked, slot), passport) }

  (booked_field, passport_field) = fields(booked, slot, passport, ending)
  pairing = pair(slot, ending, booked_field, passport_field)
  spec end = Point { booked: booked_field.letters.size, passport: passport.size }
  prove if pairing.changes() == 0 { shares_opening(booked_field.letters, passport) } by {
    free_steps_find_letters(booked_field, passport_field, pairing.steps, end)
  }

  pairing
}

fn fields(booked: Name, slot: Slot, passport: [Letter], ending: Ending) -> (Field, Field) {
  claim if is_formatted_with(booked, slot, passport, ending) {
    is_explained(result.0, result.1, result.0.letters.size, result.1.letters.size)
  }

  claim result.1.letters == passport and spares_own_letters(result.1.excuses, passport)
  claim excuses.is_marked(result.0.letters, field_of(booked, slot))

  booked_field = Field {
    letters: excuses.with_titles_marked(booked, slot, passport),
    excuses: excuses.for_booking(booked, slot, passport, ending),
  }

  plain = Field { letters: passport, excuses: excuses.for_passport(passport, booked, slot, ending) }
  passport_field = joined_initials.with_excuses(slot, ending, booked_field, plain)
  proof formatting_is_explained(booked_field, passport_field, booked, slot, ending)
  (booked_field, passport_field)
}
