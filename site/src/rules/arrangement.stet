// Lists the ways in which a passport's words may have been put in a booking's two fields.
import ./arrangement_spec {
  covers_every_move, has_arrangement, has_either_way, has_every_letter, is_arrangement,
  is_regrouping, moves_last_word, splits_before_every_word, tries_every_layout, tries_every_move,
}
import ./formatting_spec { is_part_moved }
import ./name { Letter, Name, plainly, word_spans }

// `regrouped` means that a word has crossed from one field to the other. A single name has no
// wrong field to be in, so it's always `straight`.
pub type Layout = straight | swapped | regrouped

// The passport's letters, as they might have been entered in the booking's two fields.
pub data Arrangement {
  layout: Layout,
  surname: List<Letter>,
  given: List<Letter>,
  // A word that has jumped to the end of the other field, which takes more evidence to believe. One
  // at the front of a field hasn't jumped, since the name was only split in another place.
  appended: List<Letter> = [],
}

pub fn as_printed(passport: Name) -> Arrangement {
  Arrangement { layout: :straight, surname: passport.surname, given: passport.given }
}

// Returns all the other arrangements. Of two that fit a booking as well, the earlier is chosen.
pub fn rearrangements(passport: Name, booked: Name) -> List<Arrangement> {
  claim every it in result { has_every_letter(it.surname, it.given, passport) }
  claim every it in result { is_arrangement(it.surname, it.given, passport) }
  claim tries_every_layout(result, passport)

  all = of_whole_words(passport, booked) + last_part_moves(passport)
  prove every it in all { is_arrangement(it.surname, it.given, passport) }
  prove tries_every_layout(all, passport)
  if passport.is_single() { all_straight(all) } else { all }
}

// The fields may be swapped, the name may be split in another place, or a last word may move.
fn of_whole_words(passport: Name, booked: Name) -> List<Arrangement> {
  claim every it in result { is_permutation(it.surname + it.given, passport.letters()) }
  claim every it in result { is_arrangement(it.surname, it.given, passport) }
  claim tries_every_move(result, passport.surname, passport.given)
  claim tries_every_move(result, passport.given, passport.surname)
  claim has_arrangement(result, passport.given, passport.surname)

  swapped = Arrangement { layout: :swapped, surname: passport.given, given: passport.surname }
  given_first = splits(passport.given + passport.surname)
  spec those_splits = given_first
  all = [swapped]
    + given_first
    + splits(passport.letters())
    + last_word_moves(passport.surname, passport.given, booked, passport.is_machine_read)
    + last_word_moves(passport.given, passport.surname, booked, passport.is_machine_read)
  prove every it in those_splits { all.has(it) }
  prove every it in all { is_arrangement(it.surname, it.given, passport) }
  proof covers_every_move(all, passport.surname, passport.given)
  proof covers_every_move(all, passport.given, passport.surname)
  all
}

fn all_straight(all: [Arrangement]) -> List<Arrangement> {
  claim every it in all { has_arrangement(result, it.surname, it.given) }
  claim every it in result { has_arrangement(all, it.surname, it.given) }

  all.map(it => Arrangement { ..it, layout: :straight })
}

// Cuts the whole name in two before each of its words.
fn splits(letters: [Letter]) -> List<Arrangement> {
  claim splits_before_every_word(result, letters)

  word_spans(letters).flat_map(((at, _)) => either_way(letters[at..], letters[..at]))
}

// Moves the last word of `from` to the end of `to`. A word is also the last if the booking leaves
// out the middle names that follow it.
fn last_word_moves(
  from: [Letter],
  to: [Letter],
  booked: Name,
  hides_hyphens: Bool,
) -> List<Arrangement> {
  claim every it in result { is_permutation(it.surname + it.given, from + to) }
  claim every it in result {
    is_regrouping(it.surname, it.given, from, to) or is_regrouping(it.given, it.surname, from, to)
  }

  claim moves_last_word(result, from, to)

  var found = List<Arrangement>()
  spans = word_spans(from)
  for at, (start, end) in reverse spans {
    invariant at == spans.size or moves_last_word(found, from, to)

    if start == 0 { break }
    (word, is_middle) = (from[start..end], from[start].part == :middle)
    if end == from.size or not is_middle or booked.spells(word) {
      found.append(either_way(from[..start], to + from[start..], appended: from[start..]))
    }

    // An accent never leaves fewer moves to try than its plain letter would. A machine-readable
    // line writes LLOYD-JONES as two words.
    is_left_out = is_middle and not booked.spells(plainly(word))
    if not is_left_out and not hides_hyphens { break }
  }

  found
}

// Moves the last part of a hyphenated surname to either end of the given names. It's a word of its
// own there, so a middle name can still be left out.
fn last_part_moves(passport: Name) -> List<Arrangement> {
  claim every it in result {
    is_part_moved(it.surname, it.given, passport) or is_part_moved(it.given, it.surname, passport)
  }

  claim every it: Arrangement {
    if is_part_moved(it.surname, it.given, passport) {
      has_either_way(result, it.surname, it.given)
    }
  }

  surname = passport.surname
  at = surname.find_last_where(letter => letter.gap is :hyphen | :space) else return []
  if at == 0 or surname[at].gap != :hyphen or surname[at].part != :surname { return [] }
  (rest, last) = (surname[..at], [Letter { ..surname[at], gap: :space }] + surname[at + 1..])
  either_way(rest, last + passport.given) + either_way(rest, passport.given + last, appended: last)
}

// Puts `one` in the surname's field and `other` in the given names', and then the other way round.
fn either_way(one: [Letter], other: [Letter], appended: [Letter] = []) -> List<Arrangement> {
  [
    Arrangement { layout: :regrouped, surname: one, given: other, appended },
    Arrangement { layout: :regrouped, surname: other, given: one, appended },
  ]
}
