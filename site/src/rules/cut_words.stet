// A full line may end partway through a title, a filler or a repeat. `Name.has_cut_word` says what
// that looks like, and each kind here says where it may stand. `Name.as_passport` makes the same
// test, since it has no line-up to offer an excuse to.
import ./excuses_spec { excuses_cut_fillers }
import ./formatting_spec { is_cut_filler, room_in, spells_at }
import ./lineup { Excuse }
import ./lineup_spec { is_excused }
import ./name { Letter, Name, fillers, has_at, joined, titles, word_titles }
import ./slot { Slot, is_full, room_for }

// A title may be joined to the name, so its start can be anywhere. Nothing comes after it.
pub fn cut_titles(booked: Name, slot: Slot) -> List<Excuse> {
  if slot == :surname or not is_full(booked, slot) { return [] }
  to = booked.given.size
  var found = List<Excuse>()
  for from in 0..to {
    if titles.any(title => booked.has_cut_word(title, from, to)) {
      found.push(Excuse { from, to, quirk: :title })
    }
  }

  found
}

// A title such as CAPT is never joined, so its start has to be the whole of the last word.
pub fn is_cut_word_title(booked: Name, slot: Slot, title: Str, word: (Size, Size)) -> Bool {
  (from, to) = word
  slot == :given and from < to and to == booked.given.size and booked.has_cut_word(title, from, to)
}

// A filler is only joined to a title, so the N of HASSAN isn't one. A title may still follow it.
pub fn cut_fillers(booked: Name, slot: Slot) -> List<Excuse> {
  claim excuses_cut_fillers(result, booked, slot)
  claim terminates
  claim never panics

  if slot == :surname { return [] }
  var found = List<Excuse>()
  for to in max(room_for(booked, slot), 1)..booked.given.size + 1 {
    invariant every end in 1..to {
      if is_cut_filler(booked, slot, end) { is_excused(found, 0, end) }
    }

    if is_at_edge(booked.given, to) {
      found.append(fillers.flat_map(word => starts_of_filler(booked, word, to)))
    }
  }

  found
}

// Finds each start of this filler that ends at `to`.
fn starts_of_filler(booked: Name, word: Str, to: Size) -> List<Excuse> {
  proved require room_in(booked, :given) <= to <= booked.given.size
  claim if 0 < to <= word.size and spells_at(booked.given, word.bytes[..to], 0) {
    is_excused(result, 0, to)
  }

  var found = List<Excuse>()
  for from in max(to - word.size, 0)..to {
    invariant if from > 0 and to <= word.size and spells_at(booked.given, word.bytes[..to], 0) {
      is_excused(found, 0, to)
    }

    if booked.has_cut_word(word, from, to) and is_at_edge(booked.given, from) {
      found.push(Excuse { from, to, quirk: :filler })
    }
  }

  found
}

// Whether a word or a title begins or ends here.
fn is_at_edge(letters: [Letter], at: Size) -> Bool {
  at == 0
    or at >= letters.size
    or letters[at].gap == :space
    or titles.any(title => has_at(letters, title, at) or has_at(letters, title, at - title.size))
}

// Returns each start of the surname that would fill the line after any titles in front. Unlike the
// others, a repeat only has to be that long, and is then excused wherever it stands.
pub fn cut_repeats(booked: Name, slot: Slot) -> List<Text> {
  if slot == :surname or not is_full(booked, slot) { return [] }
  room = room_for(booked, slot) - end_of_titles(booked.given, 0)
  var starts = List<Text>()
  for size in max(room, 1)..=min(booked.given.size, booked.surname.size) {
    starts.push(joined(booked.surname[..size]))
  }

  starts
}

// Returns where the longest run of titles from here ends, since MSTR also begins with MS.
fn end_of_titles(letters: [Letter], from: Size) -> Size {
  var end = from
  known = if letters.get(from)?.may_be_title == true { titles + word_titles } else { titles }
  for title in known {
    if has_at(letters, title, from) { end = max(end, end_of_titles(letters, from + title.size)) }
  }

  end
}
