// Says which arrangements of a passport's words are allowed, and which have to be tried. None of
// this is run.
import ./arrangement { Arrangement }
import ./formatting_spec { is_formatted, is_laid_out, is_moved, is_part_moved }
import ./name { Letter, Name, is_between_words, is_word }

// The two fields hold each of the passport's letters once. A part that's moved loses its hyphen.
pub spec fn has_every_letter(surname: [Letter], given: [Letter], passport: Name) -> Bool {
  is_permutation(surname + given, passport.letters())
    or is_part_moved(surname, given, passport)
    or is_part_moved(given, surname, passport)
}

// The two fields hold the passport's name with its letters in order, and at most one new break.
pub spec fn is_arrangement(surname: [Letter], given: [Letter], passport: Name) -> Bool {
  is_regrouping(surname, given, passport.surname, passport.given)
    or is_regrouping(given, surname, passport.surname, passport.given)
    or is_regrouping(surname, given, passport.given, passport.surname)
    or is_regrouping(given, surname, passport.given, passport.surname)
    or is_part_moved(surname, given, passport)
    or is_part_moved(given, surname, passport)
}

// `first` and `second` are `one` and `other`, split before any word, or with the last words of
// `one` moved to the end of `other`.
pub spec fn is_regrouping(
  first: [Letter],
  second: [Letter],
  one: [Letter],
  other: [Letter],
) -> Bool {
  at = first.size
  (first == one and second == other)
    or (first + second == one + other and is_between_words(one + other, at))
    or (is_between_words(one, at) and first == one[..at] and second == other + one[at..])
}

pub spec fn tries_every_layout(tried: [Arrangement], passport: Name) -> Bool {
  every it: Arrangement {
    is_as_printed = it.surname == passport.surname and it.given == passport.given
    if is_laid_out(it.surname, it.given, passport) {
      is_as_printed or has_arrangement(tried, it.surname, it.given)
    }
  }
}

pub spec fn tries_every_move(tried: [Arrangement], one: [Letter], other: [Letter]) -> Bool {
  every it: Arrangement {
    if is_moved(it.surname, it.given, one, other) or is_moved(it.given, it.surname, one, other) {
      has_arrangement(tried, it.surname, it.given)
    }
  }
}

pub proof fn covers_every_move(tried: [Arrangement], one: [Letter], other: [Letter]) {
  require splits_before_every_word(tried, one + other) and moves_last_word(tried, one, other)
  claim tries_every_move(tried, one, other)
}

pub spec fn splits_before_every_word(tried: [Arrangement], letters: [Letter]) -> Bool {
  every word: (Size, Size) {
    if is_word(letters, word.0, word.1) {
      has_either_way(tried, letters[..word.0], letters[word.0..])
    }
  }
}

pub spec fn moves_last_word(tried: [Arrangement], from: [Letter], to: [Letter]) -> Bool {
  every at in 1..from.size {
    if is_word(from, at, from.size) { has_either_way(tried, from[..at], to + from[at..]) }
  }
}

pub spec fn has_either_way(tried: [Arrangement], one: [Letter], other: [Letter]) -> Bool {
  has_arrangement(tried, one, other) and has_arrangement(tried, other, one)
}

pub spec fn has_arrangement(tried: [Arrangement], surname: [Letter], given: [Letter]) -> Bool {
  any it in tried { it.surname == surname and it.given == given }
}

pub spec fn is_formatted_as(booked: Name, arrangement: Arrangement) -> Bool {
  is_formatted(booked, :surname, arrangement.surname)
    and is_formatted(booked, :given, arrangement.given)
}
