// Says what it means to line two fields up, for the claims about `line_up`. None of this is run.
import ./lineup { Excuse, Field, Point, Step }

// The step stays within both fields, and what it says about their letters is true.
pub spec fn is_legal(booked: Field, passport: Field, step: Step) -> Bool {
  (from, to) = (step.from, step.to)
  if to.booked > booked.letters.size or to.passport > passport.letters.size { return false }

  (a, b) = (booked.letters, passport.letters)
  taken = (to.booked - from.booked, to.passport - from.passport)
  match step.move {
    :same => taken == (1, 1) and a[from.booked].matches(b[from.passport])
    :replaced => taken == (1, 1) and not a[from.booked].matches(b[from.passport])
    :transposed => taken == (2, 2)
      and a[from.booked].matches(b[from.passport + 1])
      and a[from.booked + 1].matches(b[from.passport])
    :removed => taken == (1, 0)
    :added => taken == (0, 1)
    :booked_only(quirk) => taken.0 > 0
      and taken.1 == 0
      and booked.excuses.has(Excuse { from: from.booked, to: to.booked, quirk })
    :passport_only(quirk) => taken.0 == 0
      and taken.1 > 0
      and passport.excuses.has(Excuse { from: from.passport, to: to.passport, quirk })
  }
}

// The steps are legal, and lead from the start of both fields to `end` without missing a letter.
pub spec fn leads_to(booked: Field, passport: Field, steps: [Step], end: Point) -> Bool {
  last = steps.last() else return end.booked == 0 and end.passport == 0
  last.to == end
    and is_legal(booked, passport, last)
    and leads_to(booked, passport, steps[..steps.size - 1], last.from)
}

pub spec fn is_lineup(booked: Field, passport: Field, steps: [Step]) -> Bool {
  end = Point { booked: booked.letters.size, passport: passport.letters.size }
  leads_to(booked, passport, steps, end)
}
