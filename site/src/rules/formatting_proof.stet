// The steps from what the booking system did to a field, to a line-up that changes nothing.
import ./excuses_spec { excuses_additions, excuses_gaps, excuses_omissions, is_marked }
import ./formatting_spec {
  Placement, field_of, has_initial, has_name, is_formatted, is_placed, is_written, looks_like_title,
}
import ./lineup { Field }
import ./lineup_spec { is_excused, is_explained }
import ./name { Letter, Name }
import ./slot { Ending, Slot }

// These are the booked field and the printed letters, with every excuse that's due to them.
pub spec fn are_ready(
  ours: Field,
  theirs: Field,
  booked: Name,
  slot: Slot,
  ending: Ending,
) -> Bool {
  is_marked(ours.letters, field_of(booked, slot))
    and excuses_additions(ours.excuses, booked, slot, theirs.letters, ending)
    and excuses_omissions(theirs.excuses, booked, slot, theirs.letters, ending)
}

pub spec fn is_formatted_with(booked: Name, slot: Slot, printed: [Letter], ending: Ending) -> Bool {
  any place: Placement {
    is_placed(booked, slot, printed, place) and ending == ending_of(place, printed)
  }
}

pub spec fn ending_of(place: Placement, printed: [Letter]) -> Ending {
  if place.kept < printed.size { :cut } else { :whole }
}

pub proof fn formatting_is_explained(
  ours: Field,
  theirs: Field,
  booked: Name,
  slot: Slot,
  ending: Ending,
) {
  require are_ready(ours, theirs, booked, slot, ending)
  claim if is_formatted_with(booked, slot, theirs.letters, ending) {
    is_explained(ours, theirs, ours.letters.size, theirs.letters.size)
  }

  prove every place: Placement {
    if is_placed(booked, slot, theirs.letters, place)
        and ending == ending_of(place, theirs.letters) {
      is_explained(ours, theirs, ours.letters.size, theirs.letters.size)
    }
  } by {
    if theirs.letters.size == 0 {
      spare_is_explained(ours, theirs, booked, slot, place)
    } else {
      placed_is_explained(ours, theirs, booked, slot, place)
    }
  }
}

proof fn spare_is_explained(
  ours: Field,
  theirs: Field,
  booked: Name,
  slot: Slot,
  place: Placement,
) {
  require are_ready(ours, theirs, booked, slot, :whole)
    and theirs.letters.size == 0
    and is_placed(booked, slot, theirs.letters, place)
  claim is_explained(ours, theirs, ours.letters.size, 0)

  // Any filler is excused.
  prove place.end == 0 or is_excused(ours.excuses, 0, place.end)

  // So is any title after it.
  prove place.end == ours.letters.size or is_excused(ours.excuses, place.end, ours.letters.size)
}

proof fn placed_is_explained(
  ours: Field,
  theirs: Field,
  booked: Name,
  slot: Slot,
  place: Placement,
) {
  require are_ready(ours, theirs, booked, slot, ending_of(place, theirs.letters))
    and theirs.letters.size > 0
    and is_placed(booked, slot, theirs.letters, place)
  claim is_explained(ours, theirs, ours.letters.size, theirs.letters.size)

  // First comes any title.
  prove is_explained(ours, theirs, place.start, 0)

  // Then comes the name, as far as it was kept.
  written_is_explained(ours, theirs, field_of(booked, slot), place.start, place.end, place.kept)

  // The rest of it was cut off, and all that can follow is another title.
  prove place.kept == theirs.letters.size
    or is_excused(theirs.excuses, place.kept, theirs.letters.size)
}

proof fn written_is_explained(
  ours: Field,
  theirs: Field,
  field: [Letter],
  start: Int,
  end: Int,
  kept: Int,
) {
  require is_marked(ours.letters, field) and is_explained(ours, theirs, start, 0)
  require every at in start..end { not looks_like_title(field, at) }
  require excuses_gaps(theirs.excuses, field, theirs.letters)
  claim if is_written(field, start, end, theirs.letters, kept) {
    is_explained(ours, theirs, end, kept)
  }

  decreases max(kept, 0)

  if kept <= 0 { return }
  written_is_explained(ours, theirs, field, start, end - 1, kept - 1)
  prove every from in 0..kept {
    if is_written(field, start, end, theirs.letters, from) { is_explained(ours, theirs, end, from) }
  } by {
    written_is_explained(ours, theirs, field, start, end, from)
  }
}

// A booking is no less the system's work once its titles have been marked.
pub proof fn marking_keeps_formatting(marked: Name, booked: Name, slot: Slot, printed: [Letter]) {
  require is_marked(marked.surname, booked.surname) and is_marked(marked.given, booked.given)
  claim if is_formatted(booked, slot, printed) { is_formatted(marked, slot, printed) }

  (after, before) = (field_of(marked, slot), field_of(booked, slot))
  prove every place: Placement {
    if is_placed(booked, slot, printed, place) { is_placed(marked, slot, printed, place) }
  } by {
    marking_keeps_name(after, before, printed, place)
  }
}

proof fn marking_keeps_name(
  after: [Letter],
  before: [Letter],
  printed: [Letter],
  place: Placement,
) {
  require is_marked(after, before)
  claim if has_name(before, printed, place) { has_name(after, printed, place) }

  marking_keeps_writing(after, before, place.start, place.end, printed, place.kept)
}

proof fn marking_keeps_writing(
  after: [Letter],
  before: [Letter],
  start: Int,
  end: Int,
  printed: [Letter],
  kept: Int,
) {
  require is_marked(after, before)
  claim if is_written(before, start, end, printed, kept) {
    is_written(after, start, end, printed, kept)
  }

  decreases max(kept, 0)

  if kept <= 0 { return }

  prove every letter in printed { has_initial(after, letter) == has_initial(before, letter) }

  marking_keeps_writing(after, before, start, end - 1, printed, kept - 1)
  prove every from in 0..kept {
    if is_written(before, start, end, printed, from) {
      is_written(after, start, end, printed, from)
    }
  } by {
    marking_keeps_writing(after, before, start, end, printed, from)
  }
}

// The definition of formatting isn't an empty one. For instance, it covers any given names that are
// copied letter for letter, with MR after them.
pub proof fn a_joined_title_is_formatting(booked: Name, printed: [Letter]) {
  require printed.size > 0 and booked.given.size == printed.size + 2
  require every at, letter in printed {
    booked.given[at].code == letter.code and not looks_like_title(booked.given, at)
  }

  require booked.given[printed.size].code == 'M' and booked.given[printed.size + 1].code == 'R'
  claim is_formatted(booked, :given, printed)

  prove is_placed(booked, :given, printed, Placement {
    start: 0,
    end: printed.size,
    kept: printed.size,
  })
}
