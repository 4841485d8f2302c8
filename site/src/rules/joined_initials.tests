import ./helpers { compared }

fn with_initial(booked: Str, printed: Str) -> (Int, Bool) {
  comparison = compared(booked, printed)
  (comparison.changes(), comparison.has_joined_initial())
}

// One letter joined to the first name, which is the initial of the next given name.
test with_initial {
  "SMITH/PAULA", "Smith/Paul Anthony"                                => (0, true)
  "SMITH/PAULA A", "Smith/Paul Anthony Adam"                         => (0, true)
  "SMITH/MR JOHNO D", "Smith/John Ömer David"                        => (0, true)
  "SMITH/MARY ANNJ", "Smith/Mary-Ann Jane"                           => (0, true)
  "SMITH/PAULA", "Smith/Paul A."                                     => (0, true)
  "SMITH/PAULA A", "Smith/Paul Xavier Anthony Adam"                  => (0, true)
  "SMITH/PAUL AB", "Smith/Paul A. B."                                => (0, false)
  "SMITH/AMRSMR", "Smith/Amr Salah"                                  => (0, true)
  "SMITH/JHONAMR", "Smith/John Andrew"                               => (1, true)
  "SMITH/JOHND", "Smith/John Andrew David"                           => (1, false)
  "SMITHA/JOHN", "Smith/John Andrew"                                 => (1, false)
  "SMITH/JOHN LISA", "Smith/John Andrew"                             => (4, false)
  "SMITH/PAULETTE", "Smith/Paul Edward"                              => (4, false)
  "SMITH/PAULA", "Smith/Paula Anne"                                  => (0, false)
  "SMITH/JOHN A", "Smith/John Andrew"                                => (0, false)
  "SMITH/JOHNANDREW", "Smith/John Andrew"                            => (0, false)
  "SMITH/JOHNMR", "Smith/John Michael"                               => (0, false)
  "FEATHERSTONEHAUGH/DANIELA", "Featherstonehaugh/Daniel Andrew Bob" => (0, false)
}

// Several letters after the first name, which are the initials of the next given names in order.
test with_initial {
  "SMITH/JOHNAD", "Smith/John Andrew David"                             => (0, true)
  "SMITH/JOHN MD", "Smith/John Michael David Paul"                      => (0, true)
  "SMITH/JOHN MDP", "Smith/John Michael David Paul"                     => (0, true)
  "SMITH/JOHNMDPAUL", "Smith/John Michael David Paul"                   => (0, true)
  "SMITH/JOHN MR MD", "Smith/John Michael David"                        => (0, true)
  "SMITH/JOHNMDJR", "Smith/John Michael David Jr."                      => (0, true)
  "JOHN MD/SMITH", "Smith/John Michael David"                           => (0, true)
  "SMITH/JOHN MD", "Smith/John M. David"                                => (0, true)
  "SMITH/JOHN MD", "Smith/John Michael D."                              => (0, true)
  "SMITH/JOHN OD", "Smith/John Ö. David"                                => (0, true)
  "SMITH/JOHN MAL", "Smith/John Michael Al Lee"                         => (0, true)
  "SMITH/JOHN JR", "Smith/John James Robert"                            => (0, true)
  "FEATHERSTONEHAUGH/JONNY MK", "Featherstonehaugh/Jonny Michael Kevin" => (0, true)
  "SMITH/JHON MD", "Smith/John Michael David"                           => (1, true)
  "SMITH/JOHN DM", "Smith/John Michael David"                           => (2, false)
  "SMITH/JOHN MP", "Smith/John Michael David Paul"                      => (2, false)
  "SMITH/JOHN DP", "Smith/John Michael David Paul"                      => (2, false)
  "SMITH/JOHN MDX", "Smith/John Michael David"                          => (3, false)
  "SMITH/JOHN LEE MD", "Smith/John Michael David"                       => (4, false)
  "SMITH/JOHN MJ", "Smith/John Michael Jr."                             => (2, false)
  "SMITH/ADAMD", "Smith/Adam Michael David"                             => (1, false)
  "SMITH/PAULDAVIDS", "Smith/Paul David Stephen"                        => (1, false)
  "SMITH MD/JOHN", "Smith/John Michael David"                           => (2, false)
  "SMITH/JOHN M D", "Smith/John Michael David"                          => (0, false)
  "SMITH/JOHN MR", "Smith/John Michael Robert"                          => (0, false)
  "SMITH/JOHN MDR", "Smith/John Michael David Robert"                   => (0, false)
  "SMITH/JOHN AL", "Smith/John Al Lee"                                  => (0, false)
  "FEATHERSTONEHAUGH/JONNY MI", "Featherstonehaugh/Jonny Michael Ian"   => (0, false)
}
