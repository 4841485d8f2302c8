// Says what the booking system may do to any name, for the claim that none of it is counted. It
// shares only the policy's lists and numbers with the code. None of this is run.
import ./name { Letter, Name, fillers, is_word, titles, word_titles }
import ./policy { line_room, surname_room }
import ./slot { Slot }

// The letters `start..end` of a booked field stand for the first `kept` letters of a name.
pub data Placement { start: Size, end: Size, kept: Size }

// The system put these letters of the passport's name in the booking's two fields.
pub spec fn is_booked_from(
  booked: Name,
  passport: Name,
  surname: [Letter],
  given: [Letter],
) -> Bool {
  is_laid_out(surname, given, passport)
    and is_formatted(booked, :surname, surname)
    and is_formatted(booked, :given, given)
}

pub spec fn is_laid_out(surname: [Letter], given: [Letter], passport: Name) -> Bool {
  (surname == passport.surname and given == passport.given)
    or (surname == passport.given and given == passport.surname)
    or is_moved(surname, given, passport.surname, passport.given)
    or is_moved(given, surname, passport.surname, passport.given)
    or is_moved(surname, given, passport.given, passport.surname)
    or is_moved(given, surname, passport.given, passport.surname)
    or is_part_moved(surname, given, passport)
    or is_part_moved(given, surname, passport)
}

// `first` is a hyphenated surname without its last part. `second` is the given names, with that
// part as a word before or after them.
pub spec fn is_part_moved(first: [Letter], second: [Letter], passport: Name) -> Bool {
  (at, surname) = (first.size, passport.surname)
  if not (0 < at < surname.size and first == surname[..at]) { return false }
  word = [Letter { ..surname[at], gap: :space }] + surname[at + 1..]
  surname[at].part == :surname
    and surname[at].gap == :hyphen
    and (every later in at + 1..surname.size { surname[later].gap is not (:hyphen | :space) })
    and (second == passport.given + word or second == word + passport.given)
}

// `first` and `second` are `one` and `other`, split again before any word, or with the last word of
// `one` moved to the end of `other`.
pub spec fn is_moved(first: [Letter], second: [Letter], one: [Letter], other: [Letter]) -> Bool {
  (at, whole) = (first.size, one + other)
  begins_word = any word: (Size, Size) { word.0 == at and is_word(whole, word.0, word.1) }
  (begins_word and first == whole[..at] and second == whole[at..])
    or (at > 0
      and is_word(one, at, one.size)
      and first == one[..at]
      and second == other + one[at..])
}

pub spec fn is_formatted(booked: Name, slot: Slot, printed: [Letter]) -> Bool {
  any place: Placement { is_placed(booked, slot, printed, place) }
}

pub spec fn is_placed(booked: Name, slot: Slot, printed: [Letter], place: Placement) -> Bool {
  field = field_of(booked, slot)
  if printed.size == 0 { return is_spare(booked, slot, place.end) }

  has_name(field, printed, place)
    and (place.start == 0
      or (is_one_of(titles, field, 0, place.start)
        and may_follow_title(field, place.start, printed)))
    and (place.end == field.size or ends_in_title(booked, slot, place.end))
    and (place.kept == printed.size
      or (place.end >= room_in(booked, slot) and leaves_enough(printed, place.kept)))
}

// A name that's also a title, such as Lady, is left to the tests.
pub spec fn has_name(field: [Letter], printed: [Letter], place: Placement) -> Bool {
  place.start < place.end <= field.size
    and 0 < place.kept <= printed.size
    and field[place.start].code == printed[0].code
    and is_written(field, place.start, place.end, printed, place.kept)
    and every at in place.start..place.end { not looks_like_title(field, at) }
}

// The field has the printed letters, with any spaces and hyphens or none. Each accent may be
// dropped or spelled out, and each middle name may be left out, or be an initial that stands apart.
pub spec fn is_written(
  field: [Letter],
  start: Int,
  end: Int,
  printed: [Letter],
  kept: Int,
) -> Bool {
  claim if result {
    0 <= start <= end <= field.size and end - start <= kept <= printed.size
  }

  decreases max(kept, 0)

  if not (0 <= start <= end <= field.size and 0 <= kept <= printed.size) { return false }
  if kept == 0 { return end == start }

  last = printed[kept - 1]
  (end > start
      and field[end - 1].code == last.code
      and is_written(field, start, end - 1, printed, kept - 1))
    or any from in 0..kept {
      may_be_left_out(field, printed, from, kept) and is_written(field, start, end, printed, from)
    }
}

pub spec fn may_be_left_out(field: [Letter], printed: [Letter], from: Int, to: Int) -> Bool {
  if not (0 <= from < to <= printed.size) { return false }
  (to == from + 1 and printed[from].is_optional)
    or is_middle_name(printed, from, to)
    or (is_middle_name(printed, from - 1, to) and has_initial(field, printed[from - 1]))
}

pub spec fn is_middle_name(printed: [Letter], from: Int, to: Int) -> Bool {
  is_word(printed, from, to) and every at in from..to { printed[at].part == :middle }
}

pub spec fn has_initial(field: [Letter], initial: Letter) -> Bool {
  any word: (Size, Size) { is_initial(field, word.0, word.1, initial) }
}

// It's a word of its own, apart from any title that's joined to it.
pub spec fn is_initial(field: [Letter], from: Int, to: Int, initial: Letter) -> Bool {
  is_word(field, from, to)
    and field[from].code == initial.code
    and (to == from + 1 or is_one_of(titles, field, from + 1, to))
}

// A title in front stands apart, or is joined to a given name. One that's joined to a middle name
// in the surname's field is left to the tests.
pub spec fn may_follow_title(field: [Letter], at: Int, printed: [Letter]) -> Bool {
  0 <= at < field.size
    and printed.size > 0
    and (field[at].gap == :space
      or (field[at].code == printed[0].code
        and (printed[0].part == :first or every letter in printed { letter.part != :surname })))
}

// A title is only joined to the given names, or to the end of the line.
pub spec fn ends_in_title(booked: Name, slot: Slot, from: Int) -> Bool {
  field = field_of(booked, slot)
  is_one_of(titles, field, from, field.size)
    and (slot == :given or booked.given.size == 0 or field[from].gap == :space)
}

// A field with no name may have a filler, whole or cut, or repeat the other. It may then have a
// title.
spec fn is_spare(booked: Name, slot: Slot, end: Int) -> Bool {
  field = field_of(booked, slot)
  (end == 0
      or is_one_of(fillers, field, 0, end)
      or is_cut_filler(booked, slot, end)
      or repeats_other(booked, slot, end))
    and (end == field.size or is_one_of(titles, field, end, field.size))
}

// The start of a filler takes up the rest of the line, and only a title comes after it.
pub spec fn is_cut_filler(booked: Name, slot: Slot, end: Int) -> Bool {
  field = field_of(booked, slot)
  slot == :given
    and end >= room_in(booked, slot)
    and (any word in fillers {
      0 < end <= word.size and spells_at(field, word.bytes[..end], 0)
    })
    and (end == field.size or is_one_of(titles, field, end, field.size))
}

pub spec fn repeats_other(booked: Name, slot: Slot, end: Int) -> Bool {
  (field, other) = (field_of(booked, slot), other_field(booked, slot))
  0 < end <= field.size
    and end == other.size
    and every at in 0..end { field[at].code == other[at].code }
}

pub spec fn other_field(booked: Name, slot: Slot) -> [Letter] {
  if slot == :surname { booked.given } else { booked.surname }
}

pub spec fn room_in(booked: Name, slot: Slot) -> Int {
  if slot == :surname { surname_room } else { line_room - booked.surname.size }
}

// A cut comes at least four letters after the start of the first name, and of the surname.
pub spec fn leaves_enough(printed: [Letter], kept: Int) -> Bool {
  kept >= 4 and every letter in printed {
    letter.part is :middle | :suffix
      or any at, other in printed { other.part == letter.part and at + 4 <= kept }
  }
}

pub spec fn looks_like_title(field: [Letter], at: Int) -> Bool {
  (0 <= at < field.size and field[at].part == :title) or any word: (Size, Size) {
    word.0 <= at < word.1 and is_title_word(field, word.0, word.1)
  }
}

pub spec fn is_title_word(field: [Letter], from: Int, to: Int) -> Bool {
  is_word(field, from, to)
    and (is_one_of(titles, field, from, to) or is_one_of(word_titles, field, from, to))
}

pub spec fn is_one_of(words: [Text], field: [Letter], from: Int, to: Int) -> Bool {
  any word in words { to == from + word.size and spells_at(field, word, from) }
}

pub spec fn spells_at(field: [Letter], word: [u8], from: Int) -> Bool {
  0 <= from < from + word.size <= field.size
    and every at in 0..word.size { Int(field[from + at].code) == Int(word[at]) }
}

pub spec fn field_of(booked: Name, slot: Slot) -> [Letter] {
  if slot == :surname { booked.surname } else { booked.given }
}
