// Finds the letters whose absence from the other side would be explained by formatting.
// An excuse is only an offer. The line-up takes it where that saves a change.
import ./cut_words { cut_fillers, cut_repeats, cut_titles }
import ./excuses_spec {
  excuses_additions, excuses_each, excuses_middle_name, excuses_omissions, excuses_spare_field,
  spares_own_letters,
}
import ./formatting_spec {
  field_of, has_initial, is_initial, is_middle_name, leaves_enough, may_follow_title, repeats_other,
  room_in, spells_at,
}
import ./lineup { Excuse, Field, Quirk, count_changes, line_up }
import ./lineup_spec { is_excused }
import ./name { Letter, Name, fillers, has_at, joined, titles, word_spans, word_titles }
import ./policy { least_room }
import ./slot { Ending, Slot, letters_in, room_for }

// `facing` is the part of the passport's name that this field is compared with.
pub fn for_booking(booked: Name, slot: Slot, facing: [Letter], ending: Ending) -> List<Excuse> {
  // A name that was cut runs up to the field's last place, so no title comes between them.
  claim if ending == :cut {
    every excuse in result { not (0 < excuse.from < room_in(booked, slot) <= excuse.to) }
  }

  claim excuses_additions(result, booked, slot, facing, ending)

  additions(booked, slot, facing)
    .filter(excuse => ending == :whole or not takes_last_place(excuse, booked, slot))
}

fn takes_last_place(excuse: Excuse, booked: Name, slot: Slot) -> Bool {
  0 < excuse.from < room_for(booked, slot) <= excuse.to
}

// Finds any whole title that a cut would take for the last letters of the name.
pub fn titles_at_cut(booked: Name, slot: Slot, facing: [Letter]) -> List<Excuse> {
  (letters, known) = (letters_in(booked, slot), titles + word_titles)
  additions(booked, slot, facing).filter(excuse => {
    takes_last_place(excuse, booked, slot) and known.any(title => {
      title.size == excuse.to - excuse.from and has_at(letters, title, excuse.from)
    })
  })
}

fn additions(booked: Name, slot: Slot, facing: [Letter]) -> List<Excuse> {
  claim excuses_additions(result, booked, slot, facing, :whole)

  letters = letters_in(booked, slot)
  separate = separate_titles(letters)
  if facing.is_empty() {
    return spare_field(booked, slot)
      + cut_fillers(booked, slot)
      + cut_titles(booked, slot)
      + separate
  }

  // A title is joined to the given names or to the end of the line. So the MS of ADAMS/JO isn't
  // one.
  may_be_joined =
    slot == :given or booked.given.is_empty() or facing[facing.size - 1].part != :surname
  accents(letters)
    + leading_titles(letters, 0, facing)
    + trailing_titles(letters, letters.size, may_be_joined: may_be_joined)
    + cut_titles(booked, slot)
    + separate.flat_map(title => {
      [title]
        + leading_titles(letters, title.to, facing)
        + trailing_titles(letters, title.from, may_be_joined: may_be_joined)
    })
}

// `letters` is the part of the passport's name that the booking's field is compared with.
pub fn for_passport(letters: [Letter], booked: Name, slot: Slot, ending: Ending) -> List<Excuse> {
  // A letter of the first name or the surname can only go missing from the end, and by a cut.
  claim every excuse in result {
    every at in excuse.from..excuse.to {
      letters[at].is_optional
        or letters[at].part == :middle
        or (ending == :cut and excuse.to == letters.size and at >= 4)
    }
  }

  claim spares_own_letters(result, letters)
  claim excuses_omissions(result, booked, slot, letters, ending)

  gaps = accents(letters) + middle_names(letters, booked, slot)
  if ending == :cut { gaps + cuts(letters) } else { gaps }
}

fn accents(letters: [Letter]) -> List<Excuse> {
  claim every excuse in result {
    excuse.to <= letters.size and excuse.to == excuse.from + 1 and letters[excuse.from].is_optional
  }

  claim every at, letter in letters {
    if letter.is_optional { is_excused(result, at, at + 1) }
  }

  var found = List<Excuse>()
  for at, letter in letters {
    if letter.is_optional { found.push(Excuse { from: at, to: at + 1, quirk: :accent }) }
  }

  found
}

// These initials stand apart on the booking. For those that don't, see joined_initials.stet.
fn middle_names(letters: [Letter], booked: Name, slot: Slot) -> List<Excuse> {
  claim every excuse in result {
    excuse.to <= letters.size and every at in excuse.from..excuse.to { letters[at].part == :middle }
  }

  claim every word: (Size, Size) {
    if is_middle_name(letters, word.0, word.1) {
      excuses_middle_name(result, letters, field_of(booked, slot), word)
    }
  }

  var found = List<Excuse>()
  for (from, to) in word_spans(letters) {
    if not letters[from..to].all(letter => letter.part == :middle) { continue }
    found.push(Excuse { from, to, quirk: :middle_name })
    if from + 1 < to and has_separate_initial(booked, slot, letters[from]) {
      found.push(Excuse { from: from + 1, to, quirk: :middle_name })
    }
  }

  found
}

// Whether the booking has this letter as a word. A title may be joined to it, as in JOHN AMR.
fn has_separate_initial(booked: Name, slot: Slot, initial: Letter) -> Bool {
  claim if has_initial(field_of(booked, slot), initial) { result }

  letters = letters_in(booked, slot)
  words = word_spans(letters)
  for at, (from, to) in words {
    invariant every word in words[..at] { not is_initial(letters, word.0, word.1, initial) }

    if letters[from].code != initial.code { continue }
    endings = trailing_titles(letters, to, may_be_joined: true) + cut_titles(booked, slot)
    if to == from + 1 or endings.any(title => title.from == from + 1) { return true }
  }

  false
}

// A cut has to leave a few letters of the first name and of the surname, or anyone's would fit.
fn cuts(letters: [Letter]) -> List<Excuse> {
  claim every excuse in result { excuse.to == letters.size and excuse.from >= 4 }
  claim every kept in 0..letters.size {
    if leaves_enough(letters, kept) { is_excused(result, kept, letters.size) }
  }

  var found = List<Excuse>()
  for from in reverse last_part_start(letters) + least_room..letters.size {
    found.push(Excuse { from, to: letters.size, quirk: :cut_off })
  }

  found
}

// Returns where the first name or the surname begins, whichever of them comes later.
fn last_part_start(letters: [Letter]) -> Size {
  last = letters.last_where(letter => letter.part is not (:middle | :suffix)) else return 0
  letters.find_where(letter => letter.part == last.part) else 0
}

// A title that stands apart may be anywhere in its field, as in JOHN MR JR.
fn separate_titles(letters: [Letter]) -> List<Excuse> {
  word_spans(letters)
    .filter(((from, to)) => letters[from].may_be_title or titles.has(joined(letters[from..to])))
    .map(((from, to)) => Excuse { from, to, quirk: :title })
}

fn leading_titles(letters: [Letter], from: Size, facing: [Letter]) -> List<Excuse> {
  require facing.size > 0
  claim every title in titles {
    if spells_at(letters, title, from) and may_follow_title(letters, from + title.size, facing) {
      is_excused(result, from, from + title.size)
    }
  }

  var found = List<Excuse>()
  for title in titles {
    to = from + title.size
    if not has_at(letters, title, from) or to == letters.size { continue }
    later = leading_titles(letters, to, facing)
    if letters[to].gap == :space
        or not later.is_empty()
        or begins_given_name(letters[to..], facing) {
      found.push(Excuse { from, to, quirk: :title })
      found.append(later)
    }
  }

  found
}

// A title is only joined to the front of a given name. So the DR of DRAKE isn't one for Jake, and
// nor is the MASTER of MASTERSON for Mr. Son.
fn begins_given_name(rest: [Letter], facing: [Letter]) -> Bool {
  if rest[0].code != facing[0].code or facing[0].part == :surname { return false }
  surname = facing.filter(letter => letter.part == :surname)
  if facing[0].part == :first or surname.is_empty() { return true }

  // A middle name may have been left out. So for David Sam Son, what follows the title has to be
  // nearer to SAM SON than to SON.
  (_, end) = word_spans(facing)[0]
  booked = Field { letters: rest, excuses: trailing_titles(rest, rest.size, may_be_joined: true) }
  count_changes(line_up(booked, spelled_either_way(facing[..end] + surname)))
    < count_changes(line_up(booked, spelled_either_way(surname)))
}

pub fn spelled_either_way(letters: [Letter]) -> Field {
  Field { letters, excuses: accents(letters) }
}

fn trailing_titles(letters: [Letter], to: Size, may_be_joined: Bool = false) -> List<Excuse> {
  claim every excuse in result { excuse.to == to }
  claim every title in titles {
    start = to - title.size
    if spells_at(letters, title, start) and (may_be_joined or letters[start].gap == :space) {
      is_excused(result, start, to)
    }
  }

  var found = List<Excuse>()
  for title in titles {
    from = to - title.size
    if has_at(letters, title, from) and (may_be_joined or letters[from].gap == :space) {
      found.push(Excuse { from, to, quirk: :title })

      // An earlier title only goes along with this one, or AMRSMR would be Amr with MRS inside it.
      earlier = trailing_titles(letters, from, may_be_joined: may_be_joined)
      found.append(earlier.map(it => Excuse { ..it, to }))
    }
  }

  found
}

// Finds what a system may have put in a field for which the passport has no name.
fn spare_field(booked: Name, slot: Slot) -> List<Excuse> {
  claim excuses_spare_field(result, booked, slot)

  letters = letters_in(booked, slot)
  var found = titles.flat_map(title => everywhere(letters, title, :title))
  found.append(fillers.flat_map(word => everywhere(letters, word, :filler)))

  other = joined(if slot == :surname { booked.given } else { booked.surname })
  prove if repeats_other(booked, slot, other.size) { spells_at(letters, other, 0) }
  found.append(everywhere(letters, other, :repeat))
  found + cut_repeats(booked, slot).flat_map(start => everywhere(letters, start, :repeat))
}

fn everywhere(letters: [Letter], word: Str, quirk: Quirk) -> List<Excuse> {
  claim excuses_each(result, letters, word)

  var found = List<Excuse>()
  for from in 0..letters.size {
    if has_at(letters, word, from) { found.push(Excuse { from, to: from + word.size, quirk }) }
  }

  found
}
