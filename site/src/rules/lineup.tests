fn field(text: Str, excuses: List<Excuse> = []) -> Field {
  var letters = List<Letter>()
  for code in text.chars { letters.push(Letter { code, typed: code }) }
  Field { letters, excuses }
}

fn moves(booked: Field, passport: Field) -> List<Move> {
  line_up(booked, passport).map(step => step.move)
}

expect moves(field(""), field("")) == []
expect moves(field("JON"), field("JOHN")) == [:same, :same, :added, :same]
expect moves(field("JHON"), field("JOHN")) == [:same, :transposed, :same]
expect moves(field("TIMX"), field("TOM")).count(move => move != :same) == 2
expect count_changes(line_up(field("KITTEN"), field("SITTING"))) == 3

test "excused letters cost nothing, but only as a whole" {
  booked = field("ALMR", excuses: [Excuse { from: 2, to: 4, quirk: :title }])
  expect moves(booked, field("AL")) == [:same, :same, :booked_only(:title)]
  expect moves(booked, field("ALM")) == [:same, :same, :added, :booked_only(:title)]
  expect moves(booked, field("ALMR")) == [:same, :same, :same, :same]
}

// The textbook recursion for edit distance with transpositions.
fn plain_distance(a: [u8], b: [u8]) -> Int {
  if a.is_empty() or b.is_empty() { return a.size + b.size }
  var best = plain_distance(a[1..], b[1..]) + (if a[0] == b[0] { 0 } else { 1 })
  best = min(best, 1 + min(plain_distance(a[1..], b), plain_distance(a, b[1..])))
  if a.size > 1 and b.size > 1 and a[0] == b[1] and a[1] == b[0] {
    best = min(best, 1 + plain_distance(a[2..], b[2..]))
  }

  best
}

type Few = a | b | c
type Short = List<Few> where it.size <= 6

test "with no excuses, the count is the edit distance" (first: Short, second: Short) {
  (a, b) = (
    first.map(it => it.name.upper_ascii()).join(""),
    second.map(it => it.name.upper_ascii()).join(""),
  )
  expect count_changes(line_up(field(a), field(b))) == plain_distance(a, b)
}
