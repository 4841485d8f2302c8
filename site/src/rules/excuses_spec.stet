// Says which excuses have to be offered, and which may not be. None of this is run.
import ./formatting_spec {
  ends_in_title, field_of, has_initial, is_cut_filler, is_one_of, leaves_enough, looks_like_title,
  may_be_left_out, may_follow_title, other_field, repeats_other, room_in, spells_at,
}
import ./lineup { Excuse }
import ./lineup_spec { is_excused }
import ./name { Letter, Name, fillers, titles }
import ./slot { Ending, Slot }

// Marking changes no letter or space, and takes only a word that spells a title for one.
pub spec fn is_marked(marked: [Letter], before: [Letter]) -> Bool {
  marked.size == before.size and every at in 0..marked.size {
    marked[at].code == before[at].code
      and marked[at].gap == before[at].gap
      and (marked[at].part != :title or looks_like_title(before, at))
  }
}

pub spec fn excuses_additions(
  found: [Excuse],
  booked: Name,
  slot: Slot,
  printed: [Letter],
  ending: Ending,
) -> Bool {
  field = field_of(booked, slot)
  if printed.size == 0 {
    return ending == :cut
      or (excuses_spare_field(found, booked, slot) and excuses_cut_fillers(found, booked, slot))
  }

  every at in 0..field.size {
    (if ends_in_title(booked, slot, at) and (ending == :whole or at >= room_in(booked, slot)) {
      is_excused(found, at, field.size)
    })
      and (if is_one_of(titles, field, 0, at) and may_follow_title(field, at, printed) {
        is_excused(found, 0, at)
      })
  }
}

pub spec fn excuses_spare_field(found: [Excuse], booked: Name, slot: Slot) -> Bool {
  field = field_of(booked, slot)
  (every word in titles { excuses_each(found, field, word) })
    and (every word in fillers { excuses_each(found, field, word) })
    and if repeats_other(booked, slot, other_field(booked, slot).size) {
      is_excused(found, 0, other_field(booked, slot).size)
    }
}

pub spec fn excuses_cut_fillers(found: [Excuse], booked: Name, slot: Slot) -> Bool {
  every end in 1..field_of(booked, slot).size + 1 {
    if is_cut_filler(booked, slot, end) { is_excused(found, 0, end) }
  }
}

pub spec fn excuses_each(found: [Excuse], letters: [Letter], word: [u8]) -> Bool {
  every from in 0..letters.size {
    if spells_at(letters, word, from) { is_excused(found, from, from + word.size) }
  }
}

pub spec fn excuses_omissions(
  found: [Excuse],
  booked: Name,
  slot: Slot,
  printed: [Letter],
  ending: Ending,
) -> Bool {
  excuses_gaps(found, field_of(booked, slot), printed) and every kept in 0..printed.size {
    if ending == :cut and leaves_enough(printed, kept) { is_excused(found, kept, printed.size) }
  }
}

pub spec fn excuses_gaps(found: [Excuse], field: [Letter], printed: [Letter]) -> Bool {
  every to in 0..printed.size + 1 {
    every from in 0..to {
      if may_be_left_out(field, printed, from, to) { is_excused(found, from, to) }
    }
  }
}

pub spec fn excuses_middle_name(
  found: [Excuse],
  letters: [Letter],
  booked: [Letter],
  word: (Size, Size),
) -> Bool {
  (from, to) = word
  is_excused(found, from, to)
    and if from + 1 < to <= letters.size and has_initial(booked, letters[from]) {
      is_excused(found, from + 1, to)
    }
}

// Only what's called a cut takes more than middle names and an accent's extra letter, and it
// leaves four letters.
pub spec fn spares_own_letters(found: [Excuse], letters: [Letter]) -> Bool {
  every excuse in found {
    (excuse.quirk == :cut_off and excuse.from >= 4) or every at in excuse.from..excuse.to {
      at < letters.size and (letters[at].is_optional or letters[at].part == :middle)
    }
  }
}
