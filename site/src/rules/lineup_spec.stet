// Says what it means to line two fields up, for the claims about `line_up`. None of this is run.
import ./lineup { Excuse, Field, Point, Step }
import ./name { Letter, Part }

// The step stays within both fields, and what it says about their letters is true.
pub spec fn is_legal(booked: Field, passport: Field, step: Step) -> Bool {
  (from, to) = (step.from, step.to)
  if to.booked > booked.letters.size or to.passport > passport.letters.size { return false }

  (a, b) = (booked.letters, passport.letters)
  taken = (to.booked - from.booked, to.passport - from.passport)
  match step.move {
    :same => taken == (1, 1) and a[from.booked].matches(b[from.passport])
    :replaced => taken == (1, 1) and not a[from.booked].matches(b[from.passport])
    :transposed => are_swapped(a, b, from, to)
    :removed => taken == (1, 0)
    :added => taken == (0, 1)
    :booked_only(quirk) => taken.0 > 0
      and taken.1 == 0
      and booked.excuses.has(Excuse { from: from.booked, to: to.booked, quirk })
    :passport_only(quirk) => taken.0 == 0
      and taken.1 > 0
      and passport.excuses.has(Excuse { from: from.passport, to: to.passport, quirk })
  }
}

pub spec fn are_swapped(booked: [Letter], passport: [Letter], from: Point, to: Point) -> Bool {
  to.booked <= booked.size
    and to.passport <= passport.size
    and are_neighbors(booked, from.booked, to.booked - 1)
    and are_neighbors(passport, from.passport, to.passport - 1)
    and booked[from.booked].matches(passport[to.passport - 1])
    and booked[to.booked - 1].matches(passport[from.passport])
}

// Nothing comes between these two letters, or only an accent's extra letter does.
spec fn are_neighbors(letters: [Letter], first: Int, second: Int) -> Bool {
  second == first + 1 or (second == first + 2 and letters[first + 1].is_optional)
}

// The steps are legal, and lead from the start of both fields to `end` without missing a letter.
pub spec fn leads_to(booked: Field, passport: Field, steps: [Step], end: Point) -> Bool {
  last = steps.last() else return end.booked == 0 and end.passport == 0
  last.to == end
    and is_legal(booked, passport, last)
    and leads_to(booked, passport, steps[..steps.size - 1], last.from)
}

pub spec fn is_lineup(booked: Field, passport: Field, steps: [Step]) -> Bool {
  end = Point { booked: booked.letters.size, passport: passport.letters.size }
  leads_to(booked, passport, steps, end)
}

// Each of the first `row` and `column` letters of the two fields is matched in order, or excused.
pub spec fn is_explained(booked: Field, passport: Field, row: Int, column: Int) -> Bool {
  decreases max(row, 0) + max(column, 0)

  if not (0 <= row <= booked.letters.size and 0 <= column <= passport.letters.size) { return false }
  if row == 0 and column == 0 { return true }
  is_match =
    row > 0 and column > 0 and booked.letters[row - 1].matches(passport.letters[column - 1])
  (is_match and is_explained(booked, passport, row - 1, column - 1))
    or (any from in 0..row {
      is_excused(booked.excuses, from, row) and is_explained(booked, passport, from, column)
    })
    or (any from in 0..column {
      is_excused(passport.excuses, from, column) and is_explained(booked, passport, row, from)
    })
}

pub spec fn is_excused(excuses: [Excuse], from: Int, to: Int) -> Bool {
  any excuse in excuses { excuse.from == from and excuse.to == to }
}

// Of the letters in this part of the passport's name, the booking has at least as many as it lacks.
// Two that are in the wrong order count as one that it has.
pub spec fn keeps_half(passport: [Letter], steps: [Step], part: Part) -> Bool {
  own = steps.filter(step => takes_from(passport, step, part))
  own.count(step => step.move is :replaced | :added)
    <= own.count(step => step.move is :same | :transposed)
}

pub spec fn takes_from(passport: [Letter], step: Step, part: Part) -> Bool {
  step.from.passport < min(step.to.passport, passport.size)
    and passport[step.from.passport].part == part
}
