// Compares a booked name with a passport's, trying each way that its words could fill the fields.
import ./arrangement { Arrangement, Layout, as_printed, rearrangements }
import ./arrangement_spec { has_arrangement, has_every_letter, is_arrangement }
import ./compare_spec {
  has_first_name, has_own_letters, has_whole_name, is_joined_initial, keeps_half,
  rests_on_joined_initial,
}
import ./excuses { Ending, Slot, spares_own_letters }
import ./first_name
import ./formatting_proof { formatting_is_explained, is_formatted_with, marking_keeps_formatting }
import ./formatting_spec { field_of, is_booked_from, is_formatted, room_in }
import ./lineup {
  Field, Move, Point, Step, count_changes, free_steps_find_letters, has_half_of, is_recognizable,
  line_up,
}
import ./lineup_spec { is_explained, is_lineup }
import ./name { Letter, Name, Part, joined, plainly, word_spans }
import ./policy { least_room, letter_limit }

// One field of the booking, lined up with the letters of the passport that belong there.
pub type Pairing {
  pub readonly slot: Slot,
  pub readonly ending: Ending,
  pub readonly booked: List<Letter>,
  pub readonly passport: List<Letter>,
  pub readonly steps: List<Step>,
}
  claim every step in @steps { step.is_within(@booked.size, @passport.size) }

// `booked` has its titles marked.
pub data Comparison { booked: Name, layout: Layout, surname: Pairing, given: Pairing }

// One counted change. A side is empty if the letter is only on the other.
pub data Edit { booked: Text, passport: Text }
pub Edit is Ordered

pub fn Pairing.changes(self) -> Int { count_changes(@steps) }

pub fn Pairing.booked_letters(self, step: Step) -> [Letter] {
  @booked[step.from.booked..step.to.booked]
}

pub fn Pairing.passport_letters(self, step: Step) -> [Letter] {
  @passport[step.from.passport..step.to.passport]
}

// The first name and the surname are each judged alone too, or the letters that they share a field
// with would turn TOM MICHAEL into Ann Michael.
fn Pairing.keeps_enough(self) -> Bool {
  is_recognizable(@steps)
    and has_half_of(:first, @passport, @steps)
    and has_half_of(:surname, @passport, @steps)
}

// Returns the steps in which a letter stands for the whole of a given name, and is joined to the
// first name or to another initial.
pub fn Pairing.joined_initials(self) -> List<Step> {
  claim result.is_empty() != rests_on_joined_initial(self)

  var found = List<Step>()
  words = word_spans(@passport)
  for at, (from, to) in words {
    invariant found.is_empty()
      == every word in words[..at] { not is_joined_initial(self, word.0, word.1) }

    if @passport[from].part != :middle or not @leaves_out(from + 1, to) { continue }
    is_shortened = from + 1 < to and @steps.any(step => {
      step.move == :passport_only(:middle_name) and step.from.passport == from + 1
    })

    initial = @steps.first_where(step => {
      step.move == :same
        and step.from.passport == from
        and ((@is_joined_on(step) and (is_shortened or @follows_first_name(from)))
          or (is_shortened and @runs_into_next_name(step)))
    })

    if initial is some(step) { found.push(step) }
  }

  found
}

fn Pairing.is_joined_on(self, step: Step) -> Bool {
  @booked_letters(step).all(letter => letter.gap != :space)
}

fn Pairing.runs_into_next_name(self, step: Step) -> Bool {
  @steps.any(
    next => next.move == :same and next.from.booked == step.to.booked and @is_joined_on(next)
  )
}

// A middle name that's left out doesn't come between them on the booking.
fn Pairing.follows_first_name(self, at: Int) -> Bool {
  @passport.get(at - 1)?.part == some(Part.first)
    or @steps.any(step => step.move == :passport_only(:middle_name) and step.to.passport == at)
}

fn Pairing.leaves_out(self, from: Int, to: Int) -> Bool {
  @steps.all(step => {
    is_inside = from <= step.from.passport < to and step.from.passport < step.to.passport
    not is_inside or step.move is :passport_only(:middle_name | :accent)
  })
}

fn Pairing.cuts_more_than_middle_names(self) -> Bool {
  @steps.any(step => {
    step.move == :passport_only(:cut_off)
      and @passport_letters(step).any(letter => letter.part != :middle and not letter.is_optional)
  })
}

pub fn Comparison.pairings(self) -> List<Pairing> { [@surname, @given] }

pub fn Comparison.changes(self) -> Int { @surname.changes() + @given.changes() }

pub fn Comparison.has_joined_initial(self) -> Bool {
  claim result == (rests_on_joined_initial(@surname) or rests_on_joined_initial(@given))

  not (@surname.joined_initials().is_empty() and @given.joined_initials().is_empty())
}

// Whether the booking is taken to have lost the end of a first name, a surname or a suffix.
pub fn Comparison.cuts_more_than_middle_names(self) -> Bool {
  @surname.cuts_more_than_middle_names() or @given.cuts_more_than_middle_names()
}

// Whether the difference is small enough to be a matter of spelling.
pub fn Comparison.is_small(self) -> Bool {
  claim if result { @changes() <= 3 }
  claim if @changes() == 0 { result }

  // So TOM can't become ANN, nor NG become WU, whatever else is in the field.
  claim if result {
    keeps_half(@surname.passport, @surname.steps, :first)
      and keeps_half(@given.passport, @given.steps, :first)
  }

  claim if result {
    keeps_half(@surname.passport, @surname.steps, :surname)
      and keeps_half(@given.passport, @given.steps, :surname)
  }

  @changes() <= letter_limit and @surname.keeps_enough() and @given.keeps_enough()
}

// Whether the first name itself is at most misspelled, as it is after a marriage.
pub fn Comparison.keeps_first_name(self) -> Bool {
  claim if result {
    shows_first_name(@booked, @surname) and shows_first_name(@booked, @given)
  }

  @keeps_first_name_in(@surname) and @keeps_first_name_in(@given)
}

fn Comparison.keeps_first_name_in(self, pairing: Pairing) -> Bool {
  claim if result { shows_first_name(@booked, pairing) }

  if pairing.changes() == 0 or pairing.passport.all(letter => letter.part != :first) { return true }

  misspelled = misspelled_in_first_name(@booked, pairing, :whole)
    else misspelled_in_first_name(@booked, pairing, pairing.ending)
    else return false

  // The surname JONES is no misspelling of Jane, if the other field has some other name.
  misspelled == 0
    or pairing.slot == :given
    or @given.changes() == 0
    or pair_field(@booked, :given, []).changes() == 0
}

fn misspelled_in_first_name(booked: Name, pairing: Pairing, ending: Ending) -> Int? {
  (ours, theirs) = fields(booked, pairing.slot, pairing.passport, ending)
  first_name.misspelled_letters(ours, theirs)
}

spec fn shows_first_name(booked: Name, pairing: Pairing) -> Bool {
  if pairing.changes() > 0 and any letter in pairing.passport { letter.part == :first } {
    whole = fields(booked, pairing.slot, pairing.passport, :whole)
    chosen = fields(booked, pairing.slot, pairing.passport, pairing.ending)
    has_first_name(whole.0, whole.1) or has_first_name(chosen.0, chosen.1)
  } else {
    true
  }
}

pub fn Comparison.edits(self) -> List<Edit> {
  @pairings().flat_map(pairing => {
    pairing.steps.filter(step => step.move.changes() > 0).map(step => Edit {
      booked: joined(without_skipped(step, pairing.booked_letters(step))),
      passport: joined(without_skipped(step, pairing.passport_letters(step))),
    })
  })
}

// Leaves out an accent's extra letter that comes between two swapped ones.
fn without_skipped(step: Step, letters: [Letter]) -> List<Letter> {
  if step.move == :transposed and letters is [first, _, last] { [first, last] } else { letters }
}

// Returns what the line-up did with one of the passport's letters.
pub fn Comparison.move_for(self, letter: Letter) -> Move? {
  for pairing in [@surname, @given] {
    for step in pairing.steps {
      letters = pairing.passport_letters(step)
      if not letters.any(it => it.id == letter.id) { continue }
      is_skipped = not without_skipped(step, letters).any(it => it.id == letter.id)
      return if is_skipped { Move.passport_only(:accent) } else { step.move }
    }
  }

  none
}

// A booking has a space for each hyphen. This puts back those that the passport has.
pub fn Comparison.booked_with_hyphens(self) -> Name {
  Name { surname: @surname.booked_with_hyphens(), given: @given.booked_with_hyphens() }
}

fn Pairing.booked_with_hyphens(self) -> List<Letter> {
  claim result.size == @booked.size and every at, letter in @booked {
    result[at] == letter
      or (letter.gap == :space and result[at] == Letter { ..letter, gap: :hyphen })
  }

  var letters = copy @booked
  for at, letter in @booked {
    faces_hyphen = @steps.any(step => {
      step.move == :same
        and step.from.booked == at
        and @passport_letters(step).any(it => it.gap == :hyphen)
    })

    if letter.gap == :space and faces_hyphen { letters[at].gap = :hyphen }
  }

  letters
}

pub fn compare(booked: Name, passport: Name) -> Comparison {
  spec as_read = excuses.with_word_titles_marked(booked, passport)

  // No letter of the passport is left out of the comparison.
  claim has_every_letter(result.surname.passport, result.given.passport, passport)

  // Only the passport's whole words are moved, or its surname's last part, and its letters are
  // never shuffled.
  claim is_arrangement(result.surname.passport, result.given.passport, passport)

  // Both of the booking's fields are lined up in full.
  claim result.surname == pair_field(as_read, :surname, result.surname.passport)
  claim result.given == pair_field(as_read, :given, result.given.passport)

  // With nothing counted, only a cut can have taken a letter of the name itself.
  claim if result.changes() == 0 {
    has_whole_name(result) != result.cuts_more_than_middle_names()
  }

  // If any arrangement of the passport's words needs no change, then none is counted.
  claim if pair_up(as_read, as_printed(passport)).changes() == 0 { result.changes() == 0 }
  claim every arrangement in rearrangements(passport, as_read) {
    if pair_up(as_read, arrangement).changes() == 0 { result.changes() == 0 }
  }

  claim if result.changes() == 0 {
    shares_opening(as_read.surname, result.surname.passport)
      and shares_opening(as_read.given, result.given.passport)
  }

  // No other arrangement is tried.
  claim (result.surname.passport == passport.surname and result.given.passport == passport.given)
    or has_arrangement(
      rearrangements(passport, as_read),
      result.surname.passport,
      result.given.passport,
    )

  // Whatever the name is, none of the formatting that formatting_spec.stet describes is counted.
  claim every it: Arrangement {
    if is_booked_from(booked, passport, it.surname, it.given) { result.changes() == 0 }
  }

  marked = excuses.with_word_titles_marked(booked, passport)
  prove every it: Arrangement {
    if is_booked_from(booked, passport, it.surname, it.given) { is_formatted_as(marked, it) }
  } by {
    marking_keeps_formatting(marked, booked, :surname, it.surname)
    marking_keeps_formatting(marked, booked, :given, it.given)
  }

  tried = [as_printed(passport)] + rearrangements(passport, marked)
  (best, fewest) = best_of(marked, tried)

  // Two spellings may tie, and the accent's be the less believable. That mustn't raise the count.
  is_in_doubt = best.changes() > fewest and passport.has_extra_letters()
  if is_in_doubt and best_if_plain(booked, passport, tried) is some(it) {
    other = pair_up(marked, it)
    if other.changes() < best.changes() { return other }
  }

  best
}

// Returns the best of the believable comparisons, and the lowest count of any that it made.
fn best_of(marked: Name, tried: [Arrangement]) -> (Comparison, Int) {
  require tried.size > 0
  claim any it in tried { result.0 == pair_up(marked, it) }
  claim every it in tried {
    if pair_up(marked, it).changes() == 0 or is_formatted_as(marked, it) { result.0.changes() == 0 }
  }

  var best = pair_up(marked, tried[0])
  var fewest = best.changes()
  for at in 1..tried.size {
    invariant any it in tried { best == pair_up(marked, it) }
    invariant every it in tried[..at] {
      if pair_up(marked, it).changes() == 0 or is_formatted_as(marked, it) { best.changes() == 0 }
    }

    if best.changes() == 0 { break }
    other = pair_up(marked, tried[at])
    fewest = min(fewest, other.changes())
    if is_believable(other, tried[at].appended) and rank(other) < rank(best) { best = other }
  }

  (best, fewest)
}

// Finds the arrangement that would be chosen if each accent were its plain letter.
fn best_if_plain(booked: Name, passport: Name, tried: [Arrangement]) -> Arrangement? {
  claim if result is some(it) { tried.has(it) }

  plain = passport.plain()
  marked = excuses.with_word_titles_marked(booked, plain)
  (best, _) = best_of(marked, [as_printed(plain)] + rearrangements(plain, marked))
  tried.first_where(it => {
    plainly(it.surname) == best.surname.passport and plainly(it.given) == best.given.passport
  })
}

// Whether `compare` would count no letters. Nine travelers need many of these on each keystroke, so
// it drops most arrangements without lining them up.
pub fn is_match(booked: Name, passport: Name) -> Bool {
  claim if compare(booked, passport) returns full { result == (full.changes() == 0) }

  marked = excuses.with_word_titles_marked(booked, passport)
  if fits_as(marked, as_printed(passport)) { return true }
  prove if compare(booked, passport) returns full and full.changes() == 0 {
    full.surname.passport != passport.surname or full.given.passport != passport.given
  }

  others = rearrangements(passport, marked)
  for at, arrangement in others {
    invariant if compare(booked, passport) returns full and full.changes() == 0 {
      not has_arrangement(others[..at], full.surname.passport, full.given.passport)
    }

    if fits_as(marked, arrangement) { return true }
  }

  false
}

fn fits_as(booked: Name, arrangement: Arrangement) -> Bool {
  has_opening(booked.given, arrangement.given)
    and has_opening(booked.surname, arrangement.surname)
    and pair_field(booked, :given, arrangement.given).changes() == 0
    and pair_field(booked, :surname, arrangement.surname).changes() == 0
}

// Even a cut leaves a name's first letters, so a field that matches has each of them somewhere.
fn has_opening(booked: [Letter], printed: [Letter]) -> Bool {
  claim if shares_opening(booked, printed) { result }

  printed[..min(least_room, printed.size)].all(letter => {
    letter.is_optional or letter.part == :middle or booked.any(it => it.code == letter.code)
  })
}

spec fn shares_opening(booked: [Letter], printed: [Letter]) -> Bool {
  every at, letter in printed {
    at >= 4
      or letter.is_optional
      or letter.part == :middle
      or any it in booked { it.code == letter.code }
  }
}

spec fn is_formatted_as(booked: Name, arrangement: Arrangement) -> Bool {
  is_formatted(booked, :surname, arrangement.surname)
    and is_formatted(booked, :given, arrangement.given)
}

// Two unrelated names may happen to share more letters crosswise, which doesn't make them swapped.
fn is_believable(comparison: Comparison, appended: [Letter]) -> Bool {
  has_evidence = comparison.is_small()
    or comparison.surname.changes() == 0
    or comparison.given.changes() == 0
    or (comparison.layout != :regrouped and comparison.keeps_first_name())
  has_evidence and (comparison.changes() == 0 or shows_move(comparison, appended))
}

// An appended word and the name before it are each at most misspelled, or JANE ROSE would be three
// letters from Jane Jones. Nor may it make its field fit worse, as Ruiz would for a middle name
// LUZ.
fn shows_move(comparison: Comparison, appended: [Letter]) -> Bool {
  first = appended.first() else return true
  comparison.pairings().all(pairing => {
    start = pairing.passport.find_where(letter => letter.id == first.id) else return true
    unmoved = pair_field(comparison.booked, pairing.slot, pairing.passport[..start])
    is_recognizable(pairing.steps.filter(step => step.to.passport <= start))
      and is_recognizable(pairing.steps.filter(step => step.to.passport > start))
      and pairing.changes() <= unmoved.changes()
  })
}

fn rank(comparison: Comparison) -> (Bool, Bool, Int) {
  is_large = not comparison.is_small()
  (is_large, is_large and not comparison.keeps_first_name(), comparison.changes())
}

fn pair_up(booked: Name, arrangement: Arrangement) -> Comparison {
  claim result.surname.passport == arrangement.surname
    and result.given.passport == arrangement.given

  Comparison {
    booked,
    layout: arrangement.layout,
    surname: pair_field(booked, :surname, arrangement.surname),
    given: pair_field(booked, :given, arrangement.given),
  }
}

fn pair_field(booked: Name, slot: Slot, passport: [Letter]) -> Pairing {
  claim result == pair_ending(booked, slot, passport, result.ending)
  claim result.changes() <= pair_ending(booked, slot, passport, :whole).changes()
  claim if result.ending == :cut { field_of(booked, slot).size >= room_in(booked, slot) }
  claim if is_formatted(booked, slot, passport) { result.changes() == 0 }
  claim if result.changes() == 0 { shares_opening(field_of(booked, slot), passport) }

  whole = pair_ending(booked, slot, passport, :whole)
  if not excuses.is_full(booked, slot) { return whole }

  cut = pair_ending(booked, slot, passport, :cut)
  if cut.cost() < whole.cost() and not takes_title_for_name(booked, cut) { cut } else { whole }
}

// A joined initial costs the caller a question.
fn Pairing.cost(self) -> (Int, Int) { (@changes(), @joined_initials().size) }

// ALEXANDR may be the start of Alexandra, but ALEXMR is no misspelling of it.
fn takes_title_for_name(booked: Name, cut: Pairing) -> Bool {
  cut.changes() > 0 and excuses.titles_at_cut(booked, cut.slot, cut.passport).any(title => {
    not is_recognizable(cut.steps.filter(step => title.from <= step.from.booked < title.to))
  })
}

// The count can't be too low, since every letter is accounted for. Nor can it miss a way for
// formatting to explain the whole field.
fn pair_ending(booked: Name, slot: Slot, passport: [Letter], ending: Ending) -> Pairing {
  spec sides = fields(booked, slot, passport, ending)
  claim is_lineup(sides.0, sides.1, result.steps)
  claim every steps: List<Step> {
    if is_lineup(sides.0, sides.1, steps) and count_changes(steps) == 0 { result.changes() == 0 }
  }

  claim if is_formatted_with(booked, slot, passport, ending) { result.changes() == 0 }
  claim if result.changes() == 0 {
    has_own_letters(result) != result.cuts_more_than_middle_names()
  }

  claim if result.changes() == 0 { shares_opening(field_of(booked, slot), passport) }

  (booked_field, passport_field) = fields(booked, slot, passport, ending)
  pairing = pair(slot, ending, booked_field, passport_field)
  spec end = Point { booked: booked_field.letters.size, passport: passport.size }
  prove if pairing.changes() == 0 { shares_opening(booked_field.letters, passport) } by {
    free_steps_find_letters(booked_field, passport_field, pairing.steps, end)
  }

  pairing
}

fn pair(slot: Slot, ending: Ending, booked: Field, passport: Field) -> Pairing {
  Pairing {
    slot,
    ending,
    booked: booked.letters,
    passport: passport.letters,
    steps: line_up_for_ticket(booked, passport),
  }
}

// The line-up decides how an accent is entered. A wide swap only changes that if it saves a change,
// so SROEEN becomes SOEREN for Sören, though SOREN is as near.
fn line_up_for_ticket(booked: Field, passport: Field) -> List<Step> {
  steps = line_up(booked, passport)
  if not steps.any(step => step.is_wide_swap()) { return steps }
  narrow = line_up(booked, passport, avoids_wide_swaps: true)
  is_same_spelling = extra_letters_used(steps, passport) == extra_letters_used(narrow, passport)
  if is_same_spelling { steps } else { narrow }
}

fn extra_letters_used(steps: [Step], passport: Field) -> List<Letter> {
  steps
    .filter(step => step.move is :same | :replaced | :transposed)
    .flat_map(step => without_skipped(step, passport.letters[step.from.passport..step.to.passport]))
    .filter(letter => letter.is_optional)
}

fn fields(booked: Name, slot: Slot, passport: [Letter], ending: Ending) -> (Field, Field) {
  claim if is_formatted_with(booked, slot, passport, ending) {
    is_explained(result.0, result.1, result.0.letters.size, result.1.letters.size)
  }

  claim result.1.letters == passport and spares_own_letters(result.1.excuses, passport)
  claim excuses.is_marked(result.0.letters, field_of(booked, slot))

  booked_field = Field {
    letters: excuses.with_titles_marked(booked, slot, passport),
    excuses: excuses.for_booking(booked, slot, passport, ending),
  }

  plain = Field { letters: passport, excuses: excuses.for_passport(passport, booked, slot, ending) }
  with_one = with_initials(slot, ending, booked_field, plain, are_several: false) else plain
  passport_field =
    with_initials(slot, ending, booked_field, with_one, are_several: true) else with_one
  proof formatting_is_explained(booked_field, passport_field, booked, slot, ending)
  (booked_field, passport_field)
}

// Lets the next given names be just initials, if the booking has one joined to the first name, or
// several run together after it. That's only offered where it saves a change, since it costs the
// caller a question.
fn with_initials(
  slot: Slot,
  ending: Ending,
  booked: Field,
  passport: Field,
  are_several: Bool,
) -> Field? {
  claim if result is some(field) {
    field.letters == passport.letters and every it in passport.excuses { field.excuses.has(it) }
  }

  claim if result is some(field) and spares_own_letters(passport.excuses, passport.letters) {
    spares_own_letters(field.excuses, passport.letters)
  }

  names = excuses.next_given_names(passport.letters)
  (first_name_end, _) = try names.first()
  places = places_of_initials(booked, passport.letters, names)
    .filter(((from, to)) => (to - from > 1) == are_several)
  count = try places.map(((from, to)) => to - from).max()

  // Of excuses that cost the same the first wins, so MAL is three initials for Michael Al Lee.
  rests = excuses.after_initials(passport.letters, count)
  shortened = Field { ..passport, excuses: rests + passport.excuses }
  pairing = pair(slot, ending, booked, shortened)
  initial = try pairing.joined_initials().first()
  is_in_place = places.any(((from, to)) => {
    from <= initial.from.booked < to and pairing.is_next_to_first_name(from, first_name_end)
  })

  if is_in_place and pairing.changes() < pair(slot, ending, booked, passport).changes() {
    shortened
  } else {
    none
  }
}

// Whether only a title or stray letters come between the first name and this place on the booking.
// So the A of JOHN LISA isn't next to it. In the passport, the first name stops at `end`.
fn Pairing.is_next_to_first_name(self, place: Int, end: Int) -> Bool {
  last = @steps.last_where(step => {
    step.move is :same | :replaced | :transposed and step.to.passport <= end
  }) else return false

  last.to.booked <= place and @steps.all(step => {
    is_between = last.to.booked <= step.from.booked < place
    is_stray = step.move != :same and @is_joined_on(step)
    not is_between or is_stray or step.move == :booked_only(:title)
  })
}

// Returns the start and the end of each run of booked letters that are the initials of the first so
// many `names`. One initial has to be joined to a word.
fn places_of_initials(
  booked: Field,
  printed: [Letter],
  names: [(Size, Size)],
) -> List<(Size, Size)> {
  var places = List<(Size, Size)>()
  for from, first in booked.letters {
    for at, (start, end) in names {
      letter = booked.letters.get(from + at) else break
      if not letter.matches(printed[start]) or (at > 0 and letter.gap == :space) { break }
      to = from + at + 1
      if (at > 0 or first.gap != :space) and may_end_initials(booked, to, printed[end..]) {
        places.push((from, to))
      }
    }
  }

  places
}

// Only a title or a later name is joined on after initials. So the E of PAULETTE isn't the initial
// of Paul Edward.
fn may_end_initials(booked: Field, at: Size, later: [Letter]) -> Bool {
  next = booked.letters.get(at) else return true
  next.gap == :space
    or booked.excuses.any(excuse => excuse.from == at and excuse.quirk == :title)
    or later.any(it => it.gap == :space and next.matches(it))
}
