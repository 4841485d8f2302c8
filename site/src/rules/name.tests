expect read_booking(" garcía-lópez ", "maría  josé").line() == "GARCIA LOPEZ/MARIA JOSE"
expect read_booking("O’Brien", "Seán Mr.").line() == "OBRIEN/SEAN MR"
expect read_passport("Dr. Strauß", "Mrs Jürgen").line() == "STRAUSS/JURGEN"

test "an umlaut has an optional E, however it was encoded" {
  for typed in ["Müller", "Mu\u{308}ller", "Mü\u{200b}ller"] {
    letters = read_passport(typed, "Jo").surname
    expect joined(letters) == "MUELLER"
    expect joined(letters.filter(letter => letter.is_optional)) == "E"
  }
}

test "only a space ends the first name" {
  given = read_passport("Roy", "Anne-Marie Zoe").given
  expect joined(given.filter(letter => letter.part == :first)) == "ANNEMARIE"
  expect joined(given.filter(letter => letter.part == :middle)) == "ZOE"
}

test "a whole name can be pasted into one field" {
  expect read_booking("SMITH/JOHN MR", "").line() == "SMITH/JOHN MR"
  expect read_booking("", "SMITH/JOHN").line() == "SMITH/JOHN"
  expect read_passport("PARK<<JI<WOO", "").line() == "PARK/JI WOO"
  for start in ["P<UTO", "PPUTO", "P<D<<"] {
    line = "{start}ERIKSSON<<ANNA<MARIA<<<<<<<<<<<<<<<<<<<"
    expect read_passport(line, "").line() == "ERIKSSON/ANNA MARIA"
  }
}

test "a pasted line is known by its < signs, in either field" {
  expect read_passport("P<UTOMUELLER<<JO<<<", "").is_machine_read
  expect read_passport("", "LI<<JO").is_machine_read
  expect read_passport("P<UTOLI<<JO", "Jo").is_machine_read
  expect not read_passport("MUELLER", "JO").is_machine_read
  expect not read_passport("MUELLER/JO", "").is_machine_read
}

test "a single name can be typed in either field, with or without a filler" {
  for (surname, given) in [("Sari", ""), ("", "Sari"), ("Sari", "FNU"), ("XXX", "Sari")] {
    name = read_passport(surname, given)
    expect name.is_single() and name.line() == "SARI/"
  }
}

test "a name that looks like a title or a filler is kept if it's all there is" {
  expect read_passport("Master", "Rev").line() == "MASTER/REV"
  expect read_passport("", "Fnu").line() == "FNU/"
}

test "what can't be a name is refused, with the reason" {
  expect read_booking(" ", "-") fails Problem.blank
  expect read_booking("SM1TH", "JO") fails Problem.not_a_letter('1')
  expect read_passport("Иванов", "") fails Problem.not_latin('И')
  expect read_passport("A".repeat(39), "B".repeat(39)).letters().size == 78
  expect read_passport("A".repeat(40), "B".repeat(39)) fails Problem.too_long
}

test "any text is either refused or read as letters from A to Z" (surname: Text, given: Text) {
  letters = (read_passport(surname, given) catch _ { return }).letters()
  expect letters.size > 0 and letters.all(letter => letter.code is 'A'..='Z')
  expect Set.of(letters.map(letter => letter.id)).size == letters.size
}
