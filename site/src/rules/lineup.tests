fn field(text: Str, excuses: List<Excuse> = []) -> Field {
  var letters = List<Letter>()
  for code in text.chars { letters.push(Letter { code, typed: code }) }
  Field { letters, excuses }
}

fn moves(booked: Field, passport: Field) -> List<Move> {
  line_up(booked, passport).map(step => step.move)
}

expect moves(field(""), field("")) == []
expect moves(field("JON"), field("JOHN")) == [:same, :same, :added, :same]
expect moves(field("JHON"), field("JOHN")) == [:same, :transposed, :same]
expect moves(field("TIMX"), field("TOM")).count(move => move != :same) == 2
expect count_changes(line_up(field("KITTEN"), field("SITTING"))) == 3

test "excused letters cost nothing, but only as a whole" {
  booked = field("ALMR", excuses: [Excuse { from: 2, to: 4, quirk: :title }])
  expect moves(booked, field("AL")) == [:same, :same, :booked_only(:title)]
  expect moves(booked, field("ALM")) == [:same, :same, :added, :booked_only(:title)]
  expect moves(booked, field("ALMR")) == [:same, :same, :same, :same]
}

// The textbook recursion for edit distance with transpositions.
fn plain_distance(a: [u8], b: [u8]) -> Int {
  if a.is_empty() or b.is_empty() { return a.size + b.size }
  var best = plain_distance(a[1..], b[1..]) + (if a[0] == b[0] { 0 } else { 1 })
  best = min(best, 1 + min(plain_distance(a[1..], b), plain_distance(a, b[1..])))
  if a.size > 1 and b.size > 1 and a[0] == b[1] and a[1] == b[0] {
    best = min(best, 1 + plain_distance(a[2..], b[2..]))
  }

  best
}

type Few = a | b | c
type Short = List<Few> where it.size <= 6

test "with no excuses, the count is the edit distance" (first: Short, second: Short) {
  (a, b) = (
    first.map(it => it.name.upper_ascii()).join(""),
    second.map(it => it.name.upper_ascii()).join(""),
  )
  expect count_changes(line_up(field(a), field(b))) == plain_distance(a, b)
}

// Ö may be spelled as O or as OE.
type Accented = o | e | z | o_umlaut
type Word = List<Accented> where it.size <= 4

fn with_accents(word: Word) -> Field {
  var written = Field { letters: [] }
  for it in word {
    written.letters.append(field(it.name.first_bytes(1).upper_ascii()).letters)
    if it != :o_umlaut { continue }
    at = written.letters.size
    written.letters.push(Letter { code: 'E', typed: 'Ö', is_tail: true, is_optional: true })
    written.excuses.push(Excuse { from: at, to: at + 1, quirk: :accent })
  }

  written
}

fn spellings(word: [Accented]) -> List<Text> {
  first = word.first() else return [""]
  starts: List<Text> = if first == :o_umlaut { ["O", "OE"] } else { [first.name.upper_ascii()] }
  spellings(word[1..]).flat_map(rest => starts.map(start => "{start}{rest}"))
}

test "with accents, the count is the edit distance of the nearest spellings" (
  first: Word,
  second: Word,
) {
  distances = spellings(first).flat_map(a => spellings(second).map(b => plain_distance(a, b)))
  expect count_changes(line_up(with_accents(first), with_accents(second))) == distances.min()
}
