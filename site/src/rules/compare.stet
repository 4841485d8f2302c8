// Compares a booked name with a passport's, by choosing the arrangement of words that fits best.
import ./arrangement { Arrangement, as_printed, rearrangements }
import ./arrangement_spec { has_arrangement, has_every_letter, is_arrangement, is_formatted_as }
import ./comparison { Comparison }
import ./comparison_spec { has_whole_name }
import ./formatting_proof { marking_keeps_formatting }
import ./formatting_spec { is_booked_from }
import ./lineup { is_recognizable }
import ./name { Letter, Name, plainly }
import ./pair_field { pair_field }
import ./pairing_spec { shares_opening }
import ./policy { least_room }
import ./title_marks

pub fn compare(booked: Name, passport: Name) -> Comparison {
  spec as_read = title_marks.before_arranging(booked, passport)

  // No letter of the passport is left out of the comparison.
  claim has_every_letter(result.surname.passport, result.given.passport, passport)

  // Only the passport's whole words are moved, or its surname's last part, and its letters are
  // never shuffled.
  claim is_arrangement(result.surname.passport, result.given.passport, passport)

  // Both of the booking's fields are lined up in full.
  claim result.surname == pair_field(as_read, :surname, result.surname.passport)
  claim result.given == pair_field(as_read, :given, result.given.passport)

  // With nothing counted, only a cut can have taken a letter of the name itself.
  claim if result.changes() == 0 {
    has_whole_name(result) != result.cuts_more_than_middle_names()
  }

  // If any arrangement of the passport's words needs no change, then none is counted.
  claim if pair_up(as_read, as_printed(passport)).changes() == 0 { result.changes() == 0 }
  claim every arrangement in rearrangements(passport, as_read) {
    if pair_up(as_read, arrangement).changes() == 0 { result.changes() == 0 }
  }

  claim if result.changes() == 0 {
    shares_opening(as_read.surname, result.surname.passport)
      and shares_opening(as_read.given, result.given.passport)
  }

  // No other arrangement is tried.
  claim (result.surname.passport == passport.surname and result.given.passport == passport.given)
    or has_arrangement(
      rearrangements(passport, as_read),
      result.surname.passport,
      result.given.passport,
    )

  // Whatever the name is, none of the formatting that formatting_spec.stet describes is counted.
  claim every it: Arrangement {
    if is_booked_from(booked, passport, it.surname, it.given) { result.changes() == 0 }
  }

  marked = title_marks.before_arranging(booked, passport)
  prove every it: Arrangement {
    if is_booked_from(booked, passport, it.surname, it.given) { is_formatted_as(marked, it) }
  } by {
    marking_keeps_formatting(marked, booked, :surname, it.surname)
    marking_keeps_formatting(marked, booked, :given, it.given)
  }

  tried = [as_printed(passport)] + rearrangements(passport, marked)
  prove every it in tried { has_every_letter(it.surname, it.given, passport) }
  choose(booked, passport, marked, tried)
}

// An accent must never raise the count. But the line-up may settle a tie on the spelling that makes
// the nearest arrangement look unbelievable, so then the plain letters get to choose too.
fn choose(booked: Name, passport: Name, marked: Name, tried: [Arrangement]) -> Comparison {
  require tried.size > 0
  claim has_arrangement(tried, result.surname.passport, result.given.passport)
  claim result.surname == pair_field(marked, :surname, result.surname.passport)
  claim result.given == pair_field(marked, :given, result.given.passport)
  claim if result.changes() == 0 {
    has_whole_name(result) != result.cuts_more_than_middle_names()
      and shares_opening(marked.surname, result.surname.passport)
      and shares_opening(marked.given, result.given.passport)
  }

  claim every it in tried {
    if pair_up(marked, it).changes() == 0 or is_formatted_as(marked, it) { result.changes() == 0 }
  }

  (best, fewest) = best_of(marked, tried)
  if best.changes() == fewest or not passport.has_extra_letters() { return best }

  plain = passport.plain()
  plain_marked = title_marks.before_arranging(booked, plain)
  (if_plain, _) = best_of(plain_marked, [as_printed(plain)] + rearrangements(plain, plain_marked))
  arrangement = tried.first_where(it => {
    plainly(it.surname) == if_plain.surname.passport
      and plainly(it.given) == if_plain.given.passport
  }) else return best

  other = pair_up(marked, arrangement)
  if other.changes() < best.changes() { other } else { best }
}

// Returns the best of the believable comparisons, and the lowest count of any that it made.
fn best_of(marked: Name, tried: [Arrangement]) -> (Comparison, Int) {
  require tried.size > 0
  claim any it in tried { result.0 == pair_up(marked, it) }
  claim result.0.surname == pair_field(marked, :surname, result.0.surname.passport)
  claim result.0.given == pair_field(marked, :given, result.0.given.passport)
  claim every it in tried {
    if pair_up(marked, it).changes() == 0 or is_formatted_as(marked, it) { result.0.changes() == 0 }
  }

  var best = pair_up(marked, tried[0])
  var fewest = best.changes()
  for at in 1..tried.size {
    invariant any it in tried { best == pair_up(marked, it) }
    invariant every it in tried[..at] {
      if pair_up(marked, it).changes() == 0 or is_formatted_as(marked, it) { best.changes() == 0 }
    }

    if best.changes() == 0 { break }
    other = pair_up(marked, tried[at])
    fewest = min(fewest, other.changes())
    if is_believable(other, tried[at].appended) and rank(other) < rank(best) { best = other }
  }

  (best, fewest)
}

// Whether `compare` would count no letters. Nine travelers need many of these on each keystroke, so
// it drops most arrangements without lining them up.
pub fn is_match(booked: Name, passport: Name) -> Bool {
  claim if compare(booked, passport) returns full { result == (full.changes() == 0) }

  marked = title_marks.before_arranging(booked, passport)
  if fits_as(marked, as_printed(passport)) { return true }

  others = rearrangements(passport, marked)
  for at, arrangement in others {
    invariant if compare(booked, passport) returns full and full.changes() == 0 {
      not has_arrangement(others[..at], full.surname.passport, full.given.passport)
    }

    if fits_as(marked, arrangement) { return true }
  }

  false
}

fn fits_as(booked: Name, arrangement: Arrangement) -> Bool {
  has_opening(booked.given, arrangement.given)
    and has_opening(booked.surname, arrangement.surname)
    and pair_field(booked, :given, arrangement.given).changes() == 0
    and pair_field(booked, :surname, arrangement.surname).changes() == 0
}

// Even a cut leaves a name's first letters, so a field that matches has each of them somewhere.
fn has_opening(booked: [Letter], printed: [Letter]) -> Bool {
  claim if shares_opening(booked, printed) { result }

  printed[..min(least_room, printed.size)].all(letter => {
    letter.is_optional or letter.part == :middle or booked.any(it => it.code == letter.code)
  })
}

// Two unrelated names may happen to share more letters crosswise, which doesn't make them swapped.
fn is_believable(comparison: Comparison, appended: [Letter]) -> Bool {
  has_evidence = comparison.is_small()
    or comparison.surname.changes() == 0
    or comparison.given.changes() == 0
    or (comparison.layout != :regrouped and comparison.keeps_first_name())
  has_evidence and (comparison.changes() == 0 or shows_move(comparison, appended))
}

// An appended word and the name before it are each at most misspelled, or JANE ROSE would be three
// letters from Jane Jones. Nor may it make its field fit worse, as Ruiz would for a middle name
// LUZ.
fn shows_move(comparison: Comparison, appended: [Letter]) -> Bool {
  first = appended.first() else return true
  comparison.pairings().all(pairing => {
    start = pairing.passport.find_where(letter => letter.id == first.id) else return true
    unmoved = pair_field(comparison.booked, pairing.slot, pairing.passport[..start])
    is_recognizable(pairing.steps.filter(step => step.to.passport <= start))
      and is_recognizable(pairing.steps.filter(step => step.to.passport > start))
      and pairing.changes() <= unmoved.changes()
  })
}

fn rank(comparison: Comparison) -> (Bool, Bool, Int) {
  is_large = not comparison.is_small()
  (is_large, is_large and not comparison.keeps_first_name(), comparison.changes())
}

fn pair_up(booked: Name, arrangement: Arrangement) -> Comparison {
  claim result.surname.passport == arrangement.surname
    and result.given.passport == arrangement.given
  claim result.surname == pair_field(booked, :surname, result.surname.passport)
  claim result.given == pair_field(booked, :given, result.given.passport)

  Comparison {
    booked,
    layout: arrangement.layout,
    surname: pair_field(booked, :surname, arrangement.surname),
    given: pair_field(booked, :given, arrangement.given),
  }
}
