// Lines up one field of a booking with one of a passport, using the fewest changed letters.
import ./name { Letter }

// The ways in which formatting accounts for letters that only one side has.
pub type Quirk = title | placeholder | repeat | accent | cut_off | middle_name

// The letters in from..to may go unmatched without counting as changes.
pub data Excuse { from: Size, to: Size, quirk: Quirk } where from < to

pub data Field { letters: List<Letter>, excuses: List<Excuse> = [] }

pub type Move =
  | same
  | replaced
  | transposed
  | removed
  | added
  | booked_only(Quirk)
  | passport_only(Quirk)

// How many letters of each field have been dealt with.
pub data Point { booked: Size, passport: Size }

pub data Step { move: Move, from: Point, to: Point }

// Two neighbors in the wrong order are one slip of the fingers, so they count as one change.
pub fn Move.changes(self) -> Int {
  if self is :replaced | :transposed | :removed | :added { 1 } else { 0 }
}

pub fn count_changes(steps: [Step]) -> Int { steps.sum(step => step.move.changes()) }

// The cheapest way to a point: what it costs, and its last step. The start has no step.
data Cell { changes: Int, last: Step? }

pub fn line_up(booked: Field, passport: Field) -> List<Step> {
  var cells = Map<Point, Cell>()
  for row in 0..=booked.letters.size {
    for column in 0..=passport.letters.size {
      point = Point { booked: row, passport: column }
      cells[point] = cheapest(cells, steps_to(booked, passport, point))
    }
  }

  trace_back(cells, Point { booked: booked.letters.size, passport: passport.letters.size })
}

// Of steps that cost the same, the first wins.
fn cheapest(cells: Map<Point, Cell>, steps: [Step]) -> Cell {
  best = steps.min_by(step => cost_through(cells, step)) else return Cell { changes: 0, last: none }
  Cell { changes: cost_through(cells, best), last: best }
}

fn cost_through(cells: Map<Point, Cell>, step: Step) -> Int {
  cells[step.from].changes + step.move.changes()
}

fn trace_back(cells: Map<Point, Cell>, end: Point) -> List<Step> {
  last = cells[end].last else return []
  var steps = trace_back(cells, last.from)
  steps.push(last)
  steps
}

// A title comes first, so that JOHNMR against Johnny shows a title and two missing letters.
fn steps_to(booked: Field, passport: Field, to: Point) -> List<Step> {
  titles = booked.excuses.filter(excuse => excuse.to == to.booked).map(excuse => {
    Step { move: :booked_only(excuse.quirk), from: Point { ..to, booked: excuse.from }, to }
  })

  omissions = passport.excuses.filter(excuse => excuse.to == to.passport).map(excuse => {
    Step { move: :passport_only(excuse.quirk), from: Point { ..to, passport: excuse.from }, to }
  })

  titles + letter_steps_to(booked.letters, passport.letters, to) + omissions
}

fn letter_steps_to(booked: [Letter], passport: [Letter], to: Point) -> List<Step> {
  (row, column) = (to.booked, to.passport)
  var steps = List<Step>()
  if row > 0 and column > 0 {
    move: Move = if booked[row - 1].code == passport[column - 1].code { :same } else { :replaced }
    steps.push(Step { move, from: Point { booked: row - 1, passport: column - 1 }, to })
  }

  if row > 1 and column > 1 and are_crossed(booked[row - 2..], passport[column - 2..]) {
    steps.push(Step {
      move: :transposed,
      from: Point { booked: row - 2, passport: column - 2 },
      to,
    })
  }

  if row > 0 {
    steps.push(Step { move: :removed, from: Point { ..to, booked: row - 1 }, to })
  }

  if column > 0 {
    steps.push(Step { move: :added, from: Point { ..to, passport: column - 1 }, to })
  }

  steps
}

fn are_crossed(booked: [Letter], passport: [Letter]) -> Bool {
  booked[0].code == passport[1].code and booked[1].code == passport[0].code
}
