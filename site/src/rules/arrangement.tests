import ./booking_system { Honorific }
import ./helpers { compared }

fn layout(booked: Str, printed: Str) -> (Layout, Int) {
  comparison = compared(booked, printed)
  (comparison.layout, comparison.changes())
}

// Words in the wrong field.
expect layout("WEI/CHEN", "Chen/Wei") == (:swapped, 0)
expect layout("WEI/CHENMR", "Cheng/Wei") == (:swapped, 1)
expect layout("JANE/SMITH", "Okafor/Jane") == (:swapped, 6)
expect layout("LOPEZ/MARIAGARCIA", "García López/María") == (:regrouped, 0)
expect layout("AN/NGUYEN VAN", "Nguyễn/Văn An") == (:regrouped, 0)
expect layout("JOHNSMITH/", "Smith/John") == (:regrouped, 0)
expect layout("LEE/LEE", "Lee/Lee") == (:straight, 0)
expect layout("SMITH/JOHN", "Jones/Mary") == (:straight, 9)

// A last word at the end of the other field.
expect layout("JOHN JR/SMITH", "Smith Jr./John") == (:regrouped, 0)
expect layout("SMITH JR/JOHN", "Smith/John Jr.") == (:regrouped, 0)
expect layout("GARCIA/MARIA LOPEZ", "García López/María Isabel") == (:regrouped, 0)
expect layout("SMITH JORG/JOHN", "Smith/John Jörg Paul") == (:regrouped, 0)
expect layout("GARCIA/MARIALOPESMRS", "García López/María") == (:regrouped, 1)
expect layout("SMITH/JO LLOYD JONES", "P<GBRSMITH<LLOYD<JONES<<JO") == (:regrouped, 0)
expect layout("SMITH/JOHN SR", "Smith Jr./John") == (:regrouped, 1)
expect layout("SMITH/JOHN", "Smith Jr./John") == (:straight, 2)
expect layout("SMITH/JOHN", "Smith/John Jr.") == (:straight, 2)
expect layout("SMITH/JOHN JR", "Smith/John") == (:straight, 2)
expect layout("GARCIA/MARIA", "García López/María") == (:straight, 5)
expect compared("BJOERNAAKEBJOERNAAKE/LI", "Li Jr./Bjørn-Åke Bjørn-Åke").changes() == 2
expect layout("GARCIA/MARIA LUZ", "García Ruiz/María Luz") == (:straight, 4)
expect layout("SMITH/JOHN J", "Smith Jr./John James") == (:straight, 2)
expect not compared("GARCIA/TOM LOPEZ", "García López/Ann").is_small()
expect not compared("SMITH/JANE ROSE", "Smith Jones/Jane").is_small()
expect not compared("SMITH PAUL/JOHN GEORGE", "Smith/John Paul George").is_small()

// The last part of a hyphenated surname moves as a last word does, and no other part does.
test layout {
  "GARCIA/MARIA LOPEZ", "García-López/María"        => (:regrouped, 0)
  "GARCIA/MARIA LOPEZ", "García-López/María Isabel" => (:regrouped, 0)
  "GARCIA/LOPEZ MARIA", "García-López/María"        => (:regrouped, 0)
  "MARIA LOPEZ/GARCIA", "García-López/María"        => (:regrouped, 0)
  "GARCIA/MARIA LOPES", "García-López/María"        => (:regrouped, 1)
  "GARCIA/MARIA", "García-López/María"              => (:straight, 5)
}

test "no other part of a hyphenated name moves" {
  (booked, printed) = each(
    ("LOPEZ/MARIA GARCIA", "García-López/María"),
    ("GARCIA/MARIA LOPEZ RUIZ", "García-López-Ruiz/María"),
    ("DUPONT PIERRE/JEAN", "Dupont/Jean-Pierre"),
    ("SMITH/JANE ROSE", "Smith-Jones/Jane"),
  )

  expect not compared(booked, printed).is_small()
}

test "a word such as LADY moves as any other does, if the passport has it" {
  word = each(Honorific.all).name.upper_ascii()
  expect layout("SMITH/{word}", "Smith/{word} John") == (:straight, 0)
  expect layout("SMITH {word}/JOHN", "Smith/John {word}") == (:regrouped, 0)
  expect layout("SMITH/JOHN {word}", "Smith/John{word}") == (:straight, 0)
}

test "a single name matches however the spare field was filled" {
  booked = each("SARI/", "/SARI", "SARI/FNU", "LNU/SARI MS", "SARI/SARIMS", "SARI/MS", "SARIMS/")
  expect layout(booked, "Sari") == (:straight, 0)
}

expect layout("SMITH/JANE MARIE", "Jones/Jane Smith").0 == :straight
