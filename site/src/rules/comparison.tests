import ./helpers { compared }

// What counts as small.
expect compared("SMYTHE/JON", "Smith/John").is_small()
expect not compared("SMYTHE/JONN", "Smith/Johan").is_small()
expect not compared("SMITH/TOM", "Smith/Ann").is_small()
expect not compared("NG/MEI", "Wu/Mei").is_small()
expect compared("GN/MEI", "Ng/Mei").is_small()
expect compared("LI/MEI", "Lu/Mei").is_small()

expect compared("SMITH/JANE", "Okafor/Jayne").keeps_first_name()
expect compared("DEWI/FNU", "Okafor/Dewi").keeps_first_name()
expect compared("DEWI/FNU", "Dewis/Dewi").keeps_first_name()
expect not compared("SMITH/JANE", "Smith/Robert").keeps_first_name()

fn keeps_first(booked: Str, printed: Str) -> Bool { compared(booked, printed).keeps_first_name() }

test keeps_first {
  "SMITH/MRS JAYNE MARIE", "Jones/Jane Smith"         => true
  "SMITH/JO ANN MARIE", "Jones/Joann"                 => true
  "SMITH/MARI ANNE LOUISE", "Jones/Mary-Anne"         => true
  "SMITH/JANEMARIE", "Jones/Jane Marie Smith"         => true
  "FEATHERSTONEHAUGH/ALEXAND", "Jones/Alexandrina Jo" => true
  "GARCIA/LOPEZ MARIA", "Jones López/María"           => true
  "DEWY/FNU", "Okafor/Dewi Sari"                      => true
  "OKAFOR/SARRI DEWI", "Sari"                         => true
  "SMITH/JON", "Jones/John III"                       => true
  "SMITH/TOM MICHAEL", "Jones/Ann Michael"            => false
  "SMITH/ANN MARIE", "Jones/Marie"                    => false
  "SMITH/MAY MARIE", "Jones/Marie"                    => false
  "SMITH/MARIE", "Jones/Eve Marie"                    => false
  "SMITH/ALEXANDRA", "Jones/Alex Smith"               => false
  "FEATHERSTONEHAU/ALEX MARIA", "Jones/Alexandrina"   => false
  "RODRIGUEZ HERNANDEZ/ALEX MR", "Jones/Alexandra"    => false
  "JONES/ROBERT", "Okafor/Jane"                       => false
  "JONES SMITH/ROBERT", "Jane"                        => false
}
