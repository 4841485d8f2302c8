import ./compare { compare }
import ./helpers { booking, passport }

// Writes each column as its letter if both sides agree, and otherwise as (booked|passport).
fn drawn(booked: Str, printed: Str) -> Text {
  compare(booking(booked), passport(printed))
    .pairings()
    .map(pairing => {
      columns_of(pairing)
        .map(column => match column.mark {
          :same => copy column.booked
          :gap => " "
          else => "({column.booked}|{column.passport})"
        })
        .join("")
    })
    .join("/")
}

fn found(booked: Str, printed: Str) -> List<Text> {
  findings(compare(booking(booked), passport(printed))).map(it => "{it.heading}: {it.detail}")
}

expect drawn("MUELLER/JURGEN", "Müller/Jürgen") == "M(UE|Ü)LLER/J(U|Ü)RGEN"
expect drawn("STRAUSS/JHON MR", "Strauß/John") == "STRAU(SS|ß)/J(HO|OH)N (MR|)"
expect drawn("ZO/ALI", "Öz/Ali") == "(ZO|ÖZ)/ALI"
expect drawn("STRAUS/JO", "Strauß/Jo") == "STRAU(S|ß)(|S)/JO"
expect drawn("ONEILROY/AL J", "O'Neil Roy/Al Jim") == "O(|’)NEIL(|␣)ROY/AL J(|IM)"
expect drawn("SARI/FNU", "Sari") == "SARI/(FNU|)"

expect found("SMITH/JON", "Smith/John") == []
expect found("Müller/Jo", "Müller/Jo") == []

expect found("MARIA/GARCIALOPEZMRS", "García López/María") == [
  "Swapped fields: Surname and given names changed places",
  "Joined names: Only a space, hyphen or apostrophe",
  "Accents: Written Í as I, Ó as O",
  "Title: MRS isn’t part of the name",
]

expect found("FEATHERSTONEHAUGH/ALEXAND", "Featherstonehaugh/Alexandra Jo")
  == ["Cut off: No room for RA JO"]

expect found("SMITH/JOHNA", "Smith/John Andrew")[0]
  == "Joined initial: A may be the next given name’s initial"

expect found("SARI/FNU", "Sari") == ["Filler: FNU fills a field that has no name"]
expect found("SARI/SARI", "Sari") == ["Repeated name: SARI fills a field that has no name"]

expect found("MUHAMMAD RIZKY PUTRA/UNKNOW", "Muhammad Rizky Putra")
  == ["Filler: UNKNOW fills a field that has no name"]

expect found("MUHAMMAD RIZKY PUTRA/MUHAMM", "Muhammad Rizky Putra")
  == ["Repeated name: MUHAMM fills a field that has no name"]

expect found("GARCIA/MARIA LOPEZ", "García-López/María")
  == ["Split differently: A name is in the other field", "Accents: Written Í as I, Ó as O"]

test "any two names can be drawn" (booked: Text, printed: Text) {
  comparison = (compare(name.read_booking(booked, ""), name.read_passport(printed, ""))) catch _ {
    return
  }

  changed = comparison.pairings().flat_map(columns_of).count(column => column.mark == :changed)
  expect changed == comparison.changes()
}

test "a wrong letter on a full line is shown as changed, and the cut comes after it" {
  at = each(0..7)
  (before, after) = ("ALEXAND".first_bytes(at), "ALEXAND".bytes[at + 1..].utf8_lossy())
  expect drawn("FEATHERSTONEHAUGH/{before}Q{after}", "Featherstonehaugh/Alexandra")
    == "FEATHERSTONEHAUGH/{before}(Q|{Char("ALEXAND"[at])}){after}(|RA)"
}
