// Marks the booked words that are titles, so that their letters match nothing. That takes two
// stages, since a word such as LADY is judged by the whole passport, and MR only by the letters
// that its field is paired with.
import ./cut_words { is_cut_word_title }
import ./excuses { spelled_either_way }
import ./excuses_spec { is_marked }
import ./formatting_spec { field_of, is_title_word, spells_at }
import ./lineup { Field, is_recognizable, line_up }
import ./name { Letter, Name, in_either_spelling, joined, spaced, titles, word_spans, word_titles }
import ./slot { Slot, letters_in }

// The first stage marks the `word_titles`, before any arrangement of the passport is tried.
pub fn before_arranging(booked: Name, passport: Name) -> Name {
  Name {
    ..booked,
    surname: mark_word_titles(booked, :surname, passport),
    given: mark_word_titles(booked, :given, passport),
  }
}

fn mark_word_titles(booked: Name, slot: Slot, passport: Name) -> List<Letter> {
  claim is_marked(result, field_of(booked, slot))

  var letters = letters_in(booked, slot)
  spans = word_spans(letters)

  // LORD/JOHN is Mr. Lord, unless John has no surname.
  if slot == :surname and spans.size == 1 and not passport.is_single() { return letters }

  printed = spaced(passport.letters()).split(' ').list()
  lacked = word_titles.filter(title => not printed.has(title))
  for (from, to) in spans {
    word = joined(letters[from..to])
    may_be_title =
      lacked.any(title => title == word or is_cut_word_title(booked, slot, title, (from, to)))
    if not may_be_title { continue }

    is_only_title = lacked.has(word) and not could_be_name(letters[from..to], passport)
    prove word.size == to - from and spells_at(field_of(booked, slot), word, from)
    prove if is_only_title { word_titles.has(word) }
    prove if is_only_title { is_title_word(field_of(booked, slot), from, to) }
    for at in from..to {
      letters[at].may_be_title = true
      if is_only_title { letters[at].part = :title }
    }
  }

  letters
}

// HERR MANN may be Herrmann, and LADY may be a misspelling of Leidy.
fn could_be_name(word: [Letter], passport: Name) -> Bool {
  printed = passport.letters()
  passport.spells(word) or word_spans(printed).any(((from, to)) => {
    is_recognizable(line_up(Field { letters: copy word }, spelled_either_way(printed[from..to])))
  })
}

// The second stage marks the `titles` in one field, for each arrangement. A word can only be a
// title if `facing` lacks it, and it isn't the whole surname.
pub fn for_pairing(booked: Name, slot: Slot, facing: [Letter]) -> List<Letter> {
  claim is_marked(result, field_of(booked, slot))

  var letters = letters_in(booked, slot)
  spans = word_spans(letters)
  is_lone_surname = slot == :surname and spans.size == 1
  for (from, to) in spans {
    word = joined(letters[from..to])
    if is_lone_surname or not titles.has(word) { continue }
    if in_either_spelling(facing, printed => printed.contains(word)) { continue }
    for at in from..to { letters[at].part = :title }
  }

  letters
}
