fn lines_of(text: Str) -> List<Text> { read(text).map(it => "{it.surname}/{it.given}") }

test lines_of {
  "1.SMITH/TOM MSTR(CHD)"                          => ["SMITH/TOM MSTR"]
  "1.SMITH/JOHN MR 2.SMITH/TOM MSTR(CHD)3.SUKARNO" => ["SMITH/JOHN MR", "SMITH/TOM MSTR", "SUKARNO/"]
  "  1. SMITH/JOHN\r\n\r\n\t2.SMITH/ANNA\n"        => ["SMITH/JOHN", "SMITH/ANNA"]
  "1.DE LA CRUZ/JOSE\n  JR. MR\u{a0}2.O'NEIL/BO"   => ["DE LA CRUZ/JOSE JR. MR", "O'NEIL/BO"]
  "1.LI/AN(INF LI/BO 1.JAN.26 (LAP))MRS 2.LI/CY"   => ["LI/AN MRS", "LI/CY"]
  "SMITH/JOHN 2.SMITH/ANNA"                        => ["SMITH/JOHN", "SMITH/ANNA"]
  "SMITH/JOHN MR\r\n\r\nSMITH/TOM (CHD)"           => ["SMITH/JOHN MR", "SMITH/TOM"]
}

test "a list is refused whole, with a reason" {
  expect read(" \n(CHD)") fails Refusal.no_names
  expect read("1.SMITH/JOHN 2.SM1TH/ANNA") fails Refusal.unread(2, :not_a_letter('1'))
  expect read("1.SMITH/JOHN 2. 3.SMITH/ANNA") fails Refusal.unread(2, :blank)
  expect read("1.SMITH/JOHN\nSMITH/ANNA") fails Refusal.unread(1, :not_a_letter('/'))
  expect read("1.LI/AN(CHD 2.LI/BO(CHD)") fails Refusal.unpaired_bracket
  expect read("1.LI/AN CHD)") fails Refusal.unpaired_bracket
  expect read("1.LI/AN ".repeat(9)).size == 9
  expect read("1.LI/AN ".repeat(9) + "10.LI/BO") fails Refusal.too_many(10)
}
