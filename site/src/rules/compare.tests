import ./booking_system { FamiliarPerson, Habits, Honorific }
import ./helpers { compared }

fn changes(booked: Str, printed: Str) -> Int { compared(booked, printed).changes() }

test "nothing that the booking system does counts as a change" (
  person: FamiliarPerson,
  habits: Habits,
) {
  if person.is_too_long() { return }
  expect changes(person.as_booked(habits), person.on_passport()) == 0
}

// Joined names and accents.
expect changes("GARCIALOPEZ/MARIAJOSE", "García-López/María José") == 0
expect changes("O BRIEN/SEAN", "O'Brien/Seán") == 0
expect changes("MUELLERSCHON/BJORNAAKE", "Müller-Schön/Bjørn-Åke") == 0
expect changes("Müller/Jo", "MULLER/JO") == 0
expect changes("MUELLER/JO", "Muller/Jo") == 1

// Titles.
expect changes("SMITH/JOHNMR", "Smith/John") == 0
expect changes("DR SMITH/PROF JANE MRS", "Smith/Jane") == 0
expect changes("SMITH/MRSDRJANE", "Smith/Jane") == 0
expect changes("SMITH/JANEDRMRS", "Smith/Jane") == 0
expect changes("SMITH/ALEXANDR", "Smith/Alexandr") == 0
expect changes("SMITH/JONMR", "Smith/John") == 1
expect changes("ADAMS/JO", "Ada/Jo") == 2
expect changes("SMITH/DRAKE", "Smith/Jake") == 2
expect changes("SMITH JR/JOHN", "Smith/John") == 2
expect changes("SMITH/ANN MRS", "Smith/Annmarie") == 5
expect changes("SMITH/MR", "Smith/Mark") == 4
expect changes("MASTER/JO", "Mastor/Jo") == 1
expect changes("JO/MASTER", "Mäster/Jo") == 0
expect changes("JOHNMR/SMITH", "Smith/John") == 0
expect changes("DE SIR/JO", "Desir/Jo") == 0
expect changes("SMITH/JOHN MR JR", "Smith Jr./John") == 0
expect changes("HERR DR SCHMIDT/HANS", "Schmidt/Hans") == 0
expect changes("SMITH/TOM INF ANDREW", "Smith/Tom Andrew") == 0
expect changes("LORD SMITH/JO", "Lord-Smith/Jo") == 0
expect changes("SMITH/SARAH SRA", "Smith/Sara") == 1
expect changes("SMITH/AL FRAU", "Smith/Alfred") == 4
expect changes("ROJAS/LADY JOHANA", "Rojas/Leidy Johana") == 2
expect changes("LORD/JO", "Ford/Jo") == 1
expect changes("MME/SARI", "Sari") == 0
expect changes("FEATHERSTONEHAUGH/JOHN CAP", "Featherstonehaugh/John") == 0
expect changes("STONE/JOHN CAP", "Stone/John") == 3

// Letters joined to the front of the surname are no title, whichever field it's in.
test changes {
  "MASTERSON/DAVID MR", "Son/David"        => 6
  "MASTERSON/DAVID MR", "Song/David"       => 7
  "MASTERSON/DAVID MR", "Son/David Samuel" => 4  // MASTER is four letters from Samuel.
  "MASTERSON/DAVID MR", "Son/David S."     => 5
  "MASTERSON/DAVID MR", "Masterson/David"  => 0
  "DRAKE/JOHN", "Ake/John"                 => 2
  "MRSMITH/JOHN", "Smith/John"             => 2
  "JOHN/MRSMITH", "Smith/John"             => 2
  "MR SMITH/JOHN", "Smith/John"            => 0
  "MRDR SMITH/JOHN", "Smith/John"          => 0
  "SMITH/MRJOHN", "Smith/John"             => 0
  "MRPAUL SMITH/JOHN", "Smith/John Paul"   => 0
  "MRSAM SON/DAVID", "Son/David Sam"       => 0
  "MRSUKARNO/FNU", "Sukarno"               => 0
}

// Nor is a title on a middle name, if what follows it is as near to the whole surname without it.
test changes {
  "MRP SMITH/JOHN", "Smith/John Paul" => 3
  "MRA ABERG/JO", "Åberg/Jo A."       => 2
  "MRSBERNADETTE GARCIAF/ANA", "García Fernández de Córdoba/Ana Bernadette" => 3
}

test "a word such as LADY is part of the name if it's joined on, or if the passport has it" {
  word = each(Honorific.all).name.upper_ascii()
  expect changes("SMITH/JOHN{word}", "Smith/John") == word.size
  expect changes("SMITH/{word}JOHN", "Smith/John") == word.size
  expect changes("SMITH/KIMBERLY", "Smith/{word} Kimberly") == word.size
  expect changes("SMITH/JOHN", "{word} Smith/John") == word.size
  expect changes("{word}/JOHN {word}", "{word}/John") == word.size
  expect not compared("{word}/JOHN", "Wu/John").is_small()
}

// Only a full field can have been cut off.
expect changes("FEATHERSTONEHAUGH/ALEXAND", "Featherstonehaugh/Alexandra") == 0
expect changes("FEATHERSTONEHAUGH/ALEXAND", "Featherstonehaugh/Alexander Jr.") == 0
expect changes("FEATHERSTONEHAUGH/ALEXAN", "Featherstonehaugh/Alexandra") == 3
expect changes("FEATHERSTONEHAUGH/ALEXEND", "Featherstonehaugh/Alexandra") == 1
expect changes("WOLFESCHLEGELSTEINHA/HUBE", "Wolfeschlegelsteinhausen/Hubert") == 0
expect changes("WOLFESCHLEGELSTEINH/HUGO", "Wolfeschlegelsteinhausen/Hugo") == 5
expect changes("FEATHERSTONEHAUGH/ANNAMIS", "Featherstonehaugh/Anna") == 0
expect changes("GARCIAFERNANDEZ/DANIELMRS", "Garcia Fernandez/Daniela") == 1
expect changes("FEATHERSTONEHAUGH/MSALEXA", "Featherstonehaugh/Alexandra") == 0
expect changes("FEATHERSTONE/MSTR ALEXANDE", "Featherstone/Alexander") == 0
expect changes("FEATHERSTONE/PROF DR ALEXAN", "Featherstone/Alexander") == 0
expect changes("FEATHERSTONE/HERR DR ALEXAN", "Featherstone/Alexander") == 0
expect changes("FEATHERSTONE/PROF DR ALEXA", "Featherstone/Alexander") == 4
expect changes("SMITH/ALEX", "Smith/Alexandra") == 5

// The line is full, but it's the title that fills it, so the name wasn't cut.
expect changes("RODRIGUEZ HERNANDEZ/ALEX{each("", "MS", " MR")}", "Rodriguez Hernandez/Alexandra")
  == 5

// Each stray letter pushes one more of the name's own off the line.
expect changes("FEATHERSTONEHAUGH/ALLEXAN", "Featherstonehaugh/Alexandra") == 1
expect changes("FEATHERSTONEHAUGH/ALLEXSA", "Featherstonehaugh/Alexandra") == 2

test "a cut never hides a whole first name, or most of a surname" {
  expect changes("WOLFESCHLEGELSTEINHAUSEN/MR", "Wolfeschlegelsteinhausen/Mary") == 4
  expect changes("WOLFESCHLEGELSTEINHAUSEN/MR", "Wolfeschlegelsteinhausen/John") == 4
  expect changes("GLADYS/LORD NGUYENGLADYSOB", "Gladys O'Brien/Nguyễn Gladys") == 2
  expect not compared("WOLFESCHLEGELSTEINHA/BOB", "Wolfeschlegelsteinhausen/Mary Bob").is_small()
}

// Middle names.
expect changes("SMITH/JOHN", "Smith/John Michael David") == 0
expect changes("SMITH/JOHN DAVID", "Smith/John Michael David") == 0
expect changes("SMITH/JOHN M D MR", "Smith/John Michael David") == 0
expect changes("SMITH/JOHN AMR", "Smith/John Andrew") == 0
expect changes("SMITH/MICHAEL", "Smith/John Michael") == 4
expect changes("SMITH/JOHN MICHAEL", "Smith/John") == 7

// Single names.
expect changes("RAHMAN/ARIF", "Arif Rahman") == 0
expect changes("WOLFESCHLEGELSTEINHA/WOLF {each("CHD", "MR")}", "Wolfeschlegelsteinhausen") == 0
expect changes("SARI MS/SARI", "Sari") == 0
expect changes("SARRI/SARRI", "Sari") == 1
expect changes("SARI/FNU", "Sari/Dewi") == 4
expect changes("SARI/DEWI", "Sari") == 4

// The start of a filler is only one at the end of a full line.
test changes {
  "MUHAMMAD RIZKY PUTRA/UNKNOW", "Muhammad Rizky Putra" => 0
  "MUHAMMAD RIZKY PUTRA/UNKNOW MR", "Muhammad Rizky Putra" => 0
  "MUHAMMAD RIZKY PUTRO/UNKNOW", "Muhammad Rizky Putra" => 1
  "MUHAMMAD RIZKY PUTRA/UNK", "Muhammad Rizky Putra"    => 3
  "MUHAMMAD RIZKY PUTRA/UNK MRS", "Muhammad Rizky Putra" => 3
  "MUHAMMAD RIZKY PUTRA/HASSAN", "Muhammad Rizky Putra" => 6
  "MUHAMMAD RIZKY PRATAMA/MR FN", "Muhammad Rizky Pratama" => 0
  "MUHAMMAD RIZKY PRATAMA/MRFN", "Muhammad Rizky Pratama" => 0
  "SUKARNO/NOFIRSTNAME", "Sukarno"                      => 0
  "NOLASTNAME/SUKARNO", "Sukarno"                       => 0
  "LI/NA", "Li"                                         => 2
  "LI/NA", "Li/Na"                                      => 0
}

// Random names found these, which were worse off with an accent than with its plain letter.
test "a tie between two line-ups doesn't go against an accent" {
  (booked, printed, count) = each(
    ("HARR/ZO S", "Härr/Öz", 2),
    ("AAOS/MMA AMY", "Aaos Märy/Måm", 3),
    ("AGUEERO JR/EUUOA", "Agüero/Üuoa Jr Agüero", 1),
  )

  expect changes(booked, printed) == count and compared(booked, printed).is_small()
}
