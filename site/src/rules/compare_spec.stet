// Says what a comparison's answers mean, without the code that works them out. None of this is run.
import ./name { Letter, Name, is_between_words }

// The two fields hold the passport's name with its letters in order, and at most one new break.
pub spec fn is_arrangement(surname: [Letter], given: [Letter], passport: Name) -> Bool {
  is_regrouping(surname, given, passport.surname, passport.given)
    or is_regrouping(given, surname, passport.surname, passport.given)
    or is_regrouping(surname, given, passport.given, passport.surname)
    or is_regrouping(given, surname, passport.given, passport.surname)
}

// `first` and `second` are `one` and `other`, split before any word, or with the last words of
// `one` moved to the end of `other`.
pub spec fn is_regrouping(
  first: [Letter],
  second: [Letter],
  one: [Letter],
  other: [Letter],
) -> Bool {
  at = first.size
  (first == one and second == other)
    or (first + second == one + other and is_between_words(one + other, at))
    or (is_between_words(one, at) and first == one[..at] and second == other + one[at..])
}
