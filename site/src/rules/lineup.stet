// Lines up one field of a booking with one of a passport, using the fewest changed letters.
import ./lineup_spec { are_swapped, is_explained, is_legal, is_lineup, keeps_half, leads_to }
import ./name { Letter, Part }

// The ways in which formatting accounts for letters that only one side has.
pub type Quirk = title | filler | repeat | accent | cut_off | middle_name

// The letters in from..to may go unmatched without counting as changes.
pub data Excuse { from: Size, to: Size, quirk: Quirk } where from < to

pub data Field { letters: List<Letter>, excuses: List<Excuse> = [] }

pub type Move =
  | same
  | replaced
  | transposed
  | removed
  | added
  | booked_only(Quirk)
  | passport_only(Quirk)

// How many letters of each field have been dealt with.
pub data Point { booked: Size, passport: Size }

pub data Step { move: Move, from: Point, to: Point }

pub fn Step.is_within(self, booked_size: Int, passport_size: Int) -> Bool {
  @from.booked <= @to.booked <= booked_size and @from.passport <= @to.passport <= passport_size
}

// Whether it swaps two letters across an accent's extra letter, as ZO does for Öz.
pub fn Step.is_wide_swap(self) -> Bool {
  @move == :transposed and (@to.booked - @from.booked > 2 or @to.passport - @from.passport > 2)
}

// Takes the step's letters from one field, and leaves out any that a wide swap skips.
pub fn Step.without_skipped(self, letters: [Letter]) -> List<Letter> {
  if @move == :transposed and letters is [first, _, last] { [first, last] } else { letters }
}

// Two neighbors in the wrong order are one slip of the fingers, so they count as one change.
pub fn Move.changes(self) -> Int {
  if self is :replaced | :transposed | :removed | :added { 1 } else { 0 }
}

pub fn count_changes(steps: [Step]) -> Int {
  claim result == steps.count(step => step.move is :replaced | :transposed | :removed | :added)
  claim (result == 0) == every step in steps { step.move.changes() == 0 }

  steps.sum(step => step.move.changes())
}

// Three letters would turn TOM into ANN, so a name has to keep as many letters as it changes.
pub fn is_recognizable(steps: [Step]) -> Bool {
  spec lost = steps.count(step => step.move is :replaced | :removed | :added)
  claim result == (lost <= steps.count(step => step.move is :same | :transposed))

  kept = steps.count(step => step.move == :same) + 2 * steps.count(step => step.move == :transposed)
  spec crossed = steps.count(step => step.move == :transposed)
  prove count_changes(steps) == lost + crossed
  prove kept == steps.count(step => step.move is :same | :transposed) + crossed
  count_changes(steps) <= kept
}

// Judges one part of the passport's name by its own letters.
pub fn has_half_of(part: Part, passport: [Letter], steps: [Step]) -> Bool {
  claim if result { keeps_half(passport, steps, part) }
  claim if count_changes(steps) == 0 { result }

  is_recognizable(steps.filter(step => {
    step.from.passport < step.to.passport and passport.get(step.from.passport)?.part == part
  }))
}

// The cheapest way to a point: what it costs, how many wide swaps are held against it, and its last
// step. The start has no step.
data Cell { changes: Int, wide_swaps: Int = 0, last: Step? }

// `avoids_wide_swaps` only takes one where that saves a change.
pub fn line_up(booked: Field, passport: Field, avoids_wide_swaps: Bool = false) -> List<Step> {
  // Every letter of both fields is accounted for, and no other way to do that has fewer changes.
  claim is_lineup(booked, passport, result)
  claim every step in result { is_legal(booked, passport, step) }
  claim every step in result { step.is_within(booked.letters.size, passport.letters.size) }
  claim every other: List<Step> {
    if is_lineup(booked, passport, other) { count_changes(result) <= count_changes(other) }
  }

  claim if is_explained(booked, passport, booked.letters.size, passport.letters.size) {
    count_changes(result) == 0
  }

  var cells = Map<Point, Cell>()
  for row in 0..=booked.letters.size {
    invariant is_filled_before(cells, row, 0, passport.letters.size)
    invariant are_best(booked, passport, cells)

    for column in 0..=passport.letters.size {
      invariant is_filled_before(cells, row, column, passport.letters.size)
      invariant are_best(booked, passport, cells)

      point = Point { booked: row, passport: column }
      cells[point] =
        cheapest(cells, steps_to(booked, passport, point), avoids_wide_swaps: avoids_wide_swaps)
    }
  }

  end = Point { booked: booked.letters.size, passport: passport.letters.size }
  prove every other: List<Step> {
    if is_lineup(booked, passport, other) { cells[end].changes <= count_changes(other) }
  } by {
    none_is_cheaper(booked, passport, cells, other, end)
  }

  proof explained_is_free(booked, passport, cells, end)
  trace_back(booked, passport, cells, end)
}

// Settles a tie between an accent's two spellings, for a line-up whose spelling may be entered. A
// wide swap only changes that if it saves a change, so SROEEN becomes SOEREN for Sören, though
// SOREN is as near.
pub fn line_up_keeping_spelling(booked: Field, passport: Field) -> List<Step> {
  steps = line_up(booked, passport)
  if not steps.any(step => step.is_wide_swap()) { return steps }
  narrow = line_up(booked, passport, avoids_wide_swaps: true)
  is_same_spelling = extra_letters_used(steps, passport) == extra_letters_used(narrow, passport)
  if is_same_spelling { steps } else { narrow }
}

fn extra_letters_used(steps: [Step], passport: Field) -> List<Letter> {
  steps
    .filter(step => step.move is :same | :replaced | :transposed)
    .flat_map(step => step.without_skipped(passport.letters[step.from.passport..step.to.passport]))
    .filter(letter => letter.is_optional)
}

// Of steps that cost the same, the first wins.
fn cheapest(cells: Map<Point, Cell>, steps: [Step], avoids_wide_swaps: Bool) -> Cell {
  proved require every step in steps {
    cells.has(step.from)
      and 0
        <= cells[step.from].wide_swaps
        <= cells[step.from].changes
        <= step.from.booked + step.from.passport
  }

  claim never panics

  first = steps.min_by(step => cost_through(cells, step))
    else return Cell { changes: 0, last: none }
  changes = cost_through(cells, first)
  if not avoids_wide_swaps { return Cell { changes, last: first } }

  best = steps
      .filter(step => cost_through(cells, step) == changes)
      .min_by(step => wide_swaps_through(cells, step))
    else first
  Cell { changes, wide_swaps: wide_swaps_through(cells, best), last: best }
}

fn wide_swaps_through(cells: Map<Point, Cell>, step: Step) -> Int {
  cells[step.from].wide_swaps + (if step.is_wide_swap() { 1 } else { 0 })
}

fn cost_through(cells: Map<Point, Cell>, step: Step) -> Int {
  cells[step.from].changes + step.move.changes()
}

fn trace_back(booked: Field, passport: Field, cells: Map<Point, Cell>, end: Point) -> List<Step> {
  proved require are_best(booked, passport, cells) and cells.has(end)
  claim leads_to(booked, passport, result, end) and count_changes(result) == cells[end].changes
  claim every step in result { is_legal(booked, passport, step) }
  claim terminates
  decreases end.booked + end.passport

  last = cells[end].last else return []
  var steps = trace_back(booked, passport, cells, last.from)
  steps.push(last)
  steps
}

// A title comes first, so that JOHNMR against Johnny shows a title and two missing letters. A cut
// comes next, so that every letter of the booking's name is lined up before it.
fn steps_to(booked: Field, passport: Field, to: Point) -> List<Step> {
  proved require to.booked <= booked.letters.size and to.passport <= passport.letters.size
  claim every step: Step {
    result.has(step) == (step.to == to and is_legal(booked, passport, step))
  }

  claim result.is_empty() == (to.booked == 0 and to.passport == 0)

  titles = booked.excuses.filter(excuse => excuse.to == to.booked).map(excuse => {
    Step { move: :booked_only(excuse.quirk), from: Point { ..to, booked: excuse.from }, to }
  })

  omissions = passport.excuses.filter(excuse => excuse.to == to.passport).map(excuse => {
    Step { move: :passport_only(excuse.quirk), from: Point { ..to, passport: excuse.from }, to }
  })

  cuts = omissions.filter(step => step.move == :passport_only(:cut_off))
  titles + cuts + letter_steps_to(booked.letters, passport.letters, to) + omissions
}

// Gaps come first, which moves them as far to the right as they can go.
fn letter_steps_to(booked: [Letter], passport: [Letter], to: Point) -> List<Step> {
  (row, column) = (to.booked, to.passport)
  var steps = List<Step>()
  if column > 0 {
    steps.push(Step { move: :added, from: Point { ..to, passport: column - 1 }, to })
  }

  if row > 0 {
    steps.push(Step { move: :removed, from: Point { ..to, booked: row - 1 }, to })
  }

  if row > 0 and column > 0 {
    move: Move = if booked[row - 1].matches(passport[column - 1]) { :same } else { :replaced }
    steps.push(Step { move, from: Point { booked: row - 1, passport: column - 1 }, to })
  }

  if row > 1 and column > 1 { steps.append(swaps_to(booked, passport, to)) }
  steps
}

// Two letters are still neighbors with an accent's extra letter between them, as in Öz.
fn swaps_to(booked: [Letter], passport: [Letter], to: Point) -> List<Step> {
  proved require 1 < to.booked <= booked.size and 1 < to.passport <= passport.size
  claim every step: Step {
    result.has(step)
      == (step.move == :transposed
        and step.to == to
        and are_swapped(booked, passport, step.from, to))
  }

  (ours, theirs) = (to.booked - 1, to.passport - 1)
  neighbors_before(booked, ours).flat_map(row => {
    neighbors_before(passport, theirs)
      .filter(
        column => booked[row].matches(passport[theirs]) and booked[ours].matches(passport[column])
      )
      .map(column => Step { move: :transposed, from: Point { booked: row, passport: column }, to })
  })
}

fn neighbors_before(letters: [Letter], at: Size) -> List<Size> {
  if at > 1 and letters[at - 1].is_optional { [at - 1, at - 2] } else { [at - 1] }
}

// The rest of this file is for the claims, and is never run.

spec fn is_filled_before(cells: Map<Point, Cell>, row: Int, column: Int, last_column: Int) -> Bool {
  every point: Point {
    is_in_earlier_row = point.booked < row and point.passport <= last_column
    cells.has(point) == (is_in_earlier_row or (point.booked == row and point.passport < column))
  }
}

// Each cell is reached by a legal step, and no legal step reaches it more cheaply.
spec fn are_best(booked: Field, passport: Field, cells: Map<Point, Cell>) -> Bool {
  (every point, cell in cells {
    match cell.last {
      some(last) => last.to == point
        and is_legal(booked, passport, last)
        and cells.has(last.from)
        and cell.changes == cost_through(cells, last)
        and 0 <= cell.wide_swaps <= cell.changes <= point.booked + point.passport
      none =>
        point == Point { booked: 0, passport: 0 } and cell.changes == 0 and cell.wide_swaps == 0
    }
  })
    and (every step: Step {
      if is_legal(booked, passport, step) and cells.has(step.to) {
        cells.has(step.from) and cells[step.to].changes <= cost_through(cells, step)
      }
    })
}

proof fn none_is_cheaper(
  booked: Field,
  passport: Field,
  cells: Map<Point, Cell>,
  steps: [Step],
  end: Point,
) {
  require are_best(booked, passport, cells)
    and cells.has(end)
    and leads_to(booked, passport, steps, end)
  claim cells[end].changes <= count_changes(steps)

  if steps.last() is some(last) {
    none_is_cheaper(booked, passport, cells, steps[..steps.size - 1], last.from)
  }
}

// With nothing counted, each of the passport's letters is on the booking or is excused.
pub proof fn free_steps_find_letters(booked: Field, passport: Field, steps: [Step], end: Point) {
  require leads_to(booked, passport, steps, end) and count_changes(steps) == 0
  claim every at in 0..end.passport {
    (any letter in booked.letters { letter.code == passport.letters[at].code })
      or any excuse in passport.excuses { excuse.from <= at < excuse.to }
  }

  if steps.last() is some(last) {
    free_steps_find_letters(booked, passport, steps[..steps.size - 1], last.from)
  }
}

proof fn explained_is_free(booked: Field, passport: Field, cells: Map<Point, Cell>, to: Point) {
  require are_best(booked, passport, cells) and cells.has(to)
  claim if is_explained(booked, passport, to.booked, to.passport) { cells[to].changes == 0 }
  decreases to.booked + to.passport

  prove every step: Step {
    if step.to == to and is_free_step(booked, passport, step) { cells[to].changes == 0 }
  } by {
    explained_is_free(booked, passport, cells, step.from)
  }

  has_free_step(booked, passport, to)
}

spec fn is_free_step(booked: Field, passport: Field, step: Step) -> Bool {
  is_legal(booked, passport, step)
    and step.move.changes() == 0
    and is_explained(booked, passport, step.from.booked, step.from.passport)
}

proof fn has_free_step(booked: Field, passport: Field, to: Point) {
  claim if is_explained(booked, passport, to.booked, to.passport) and to.booked + to.passport > 0 {
    any step: Step { step.to == to and is_free_step(booked, passport, step) }
  }

  if to.booked > booked.letters.size or to.passport > passport.letters.size { return }
  if any step: Step { step.to == to and is_free_step(booked, passport, step) } { return }
  if to.booked > 0 and to.passport > 0 {
    from = Point { booked: to.booked - 1, passport: to.passport - 1 }
    prove not is_free_step(booked, passport, Step { move: :same, from, to })
  }

  prove every it in booked.excuses {
    not is_free_step(booked, passport, Step {
      move: :booked_only(it.quirk),
      from: Point { ..to, booked: it.from },
      to,
    })
  }

  prove every it in passport.excuses {
    not is_free_step(booked, passport, Step {
      move: :passport_only(it.quirk),
      from: Point { ..to, passport: it.from },
      to,
    })
  }
}
