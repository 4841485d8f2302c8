import test_tabs { BrowserTab, css, open_tab }
import ../steps { answer, check, choose, listed, open_booking, paste_list, type_name, usual }

with test_tabs

fn bill(tab: BrowserTab) -> List<Text> { tab.texts(css(".bill .item")) }

fn column(tab: BrowserTab, place: Int) -> List<Text> {
  tab.texts(css(".summary td:nth-child({place})"))
}

const reissue: Text = "Reissue for a partner airline, once for the booking $50"
const new_fare: Text = "New fare, apart from the total NOVAK/IAN"

test "a family with two misspelled surnames pays for one reissue" {
  tab = open_tab("/")
  paste_list(tab, "1.SMYTH/JOHN MR 2.SMYTH/ANNA MRS 3.SMITH/TOM MSTR(CHD) 4.SUKARNO/FNU")
  expect column(tab, 2) == List.filled(4, "Not checked") and bill(tab) == []
  expect tab.is_disabled("Copy call note")
  for at, passport in ["Smith/John", "Smith/Anna", "Smith/Tom", "Sukarno"] {
    check(tab, at + 1, passport)
    expect (tab.count(css("legend")) == 0) == (at >= 2)
  }

  choose(tab, 1)
  answer(tab, usual + ["Has a partner flight"])
  expect column(tab, 2)
    == ["Correct the spelling", "Waiting", "No change is needed", "No change is needed"]
  expect tab.texts(css(".bill")) == ["There’s no total while traveler 2 is waiting."]
  expect tab.is_disabled("Copy call note") and not tab.is_visible("Next call on this booking")

  answer(tab, ["Next traveler", "Never changed", "Same date"])
  expect column(tab, 3) == ["SMITH/JOHN", "SMITH/ANNA", "None", "None"]
  expect bill(tab) == [reissue, "Total $50"] and tab.is_visible("Next call on this booking")
  expect tab.texts(css(".fee, .script, .bill q")) == [
    "Only the booking’s reissue",
    "“I can correct the spelling once I’ve seen your passport. It will cost one $50 reissue for the whole booking.”",
    "The total is $50, including one $50 reissue for the partner airline.",
  ]

  choose(tab, each(1, 2))
  tab.click("Only our flights")
  expect bill(tab) == ["Total $0"] and column(tab, 5) == List.filled(4, "None")
  expect tab.texts(css(".bill q")) == ["There’s nothing to pay."]
}

const married: List<Str> = [
  "Never changed",
  "Marriage or partnership",
  "Same date",
  "Has a partner flight",
]

// Jane has married, John is corrected for a second time, and Ian is refused. Each test brings its
// own third traveler.
fn open_four(booked: Str, passport: Str, choices: [Str]) -> BrowserTab {
  tab = open_booking(["SMITH/JANE", "JONES/JONN", booked, "NOVAK/TOM"])
  check(tab, 1, "Jones/Jane", married)
  check(tab, 2, "Jones/John", ["Changed before"])
  type_name(tab, "Original", "JONES/JON")
  tab.click("Same date")
  check(tab, 3, passport, choices)
  check(tab, 4, "Novak/Ian", ["Never changed", "No document"])
  tab
}

test "each traveler pays their own fee, and a new fare is apart from the total" {
  tab = open_four("WEI/CHEN", "Chen/Wei", ["Never changed"])
  expect column(tab, 1) == ["1. SMITH/JANE", "2. JONES/JONN", "3. WEI/CHEN", "4. NOVAK/TOM"]
  expect column(tab, 3) == ["JONES/JANE", "JONES/JOHN", "CHEN/WEI", "None"]
  expect column(tab, 4) == [
    "Passport photo page; Marriage or partnership certificate that shows the name first booked, SMITH/JANE",
    "Passport photo page",
    "None",
    "None",
  ]

  expect column(tab, 5)
    == ["$30, plus the booking’s reissue", "$25, plus the booking’s reissue", "None", "A new fare"]
  expect bill(tab) == [reissue, "Total $105", new_fare]
  expect tab.texts(css(".bill q")) == [
    "The total is $105, including one $50 reissue for the partner airline. That doesn’t include a new fare for NOVAK/IAN.",
  ]

  check(tab, 1, "")
  check(tab, 2, "")
  expect column(tab, 2)[..2] == ["Not checked", "Not checked"]
    and bill(tab) == ["Total $0", new_fare]
  expect tab.texts(css(".bill q")) == ["There’s nothing to pay but a new fare for NOVAK/IAN."]
}

test "the one note has each checked traveler, the names that weren't checked, and the total" {
  tab = open_four("WEI/CHEN", "Chen/Wei", ["Never changed"])
  tab.click("Add a traveler")
  type_name(tab, "Booking", "JONES/BO")
  answer(tab, ["Add a traveler", "Copy call note"])
  expect tab.copied() == """
    Traveler 1
    Correction: Change the name, once you have proof
    Booked as: SMITH/JANE
    First booked as: SMITH/JANE
    Letters changed from that: 5
    Enter the name as: JONES/JANE
    Reissue the ticket, so that the partner airline gets the new name.
    Proof: Passport photo page; Marriage or partnership certificate that shows the name first booked, SMITH/JANE
    Fee: $30, plus the booking’s reissue
    Share: $55

    Traveler 2
    Correction: Correct the spelling
    Booked as: JONES/JONN
    First booked as: JONES/JON
    Letters changed from that: 1
    Enter the name as: JONES/JOHN
    Reissue the ticket, so that the partner airline gets the new name.
    Proof: Passport photo page
    Fee: $25, plus the booking’s reissue
    Share: $50

    Traveler 3
    Formatting: Put the names in the right fields
    Booked as: WEI/CHEN
    Not counted: Swapped fields
    First booked as: WEI/CHEN
    Letters changed from that: 0
    Enter the name as: CHEN/WEI
    If a partner airline runs a flight, reissue the ticket at no charge.
    Proof: None
    Fee: None
    Share: $0

    Traveler 4
    Another traveler: This booking can’t be transferred
    Booked as: NOVAK/TOM
    First booked as: NOVAK/TOM
    Letters changed from that: 3
    Offer a new booking for: NOVAK/IAN
    Proof: None
    Fee: A new fare
    Share: $0

    Not checked: traveler 5, JONES/BO
    Reissue for a partner airline, once for the booking: $50
    Total: $105
    New fare, apart from the total: NOVAK/IAN
    """
}

test "removing a traveler takes away only her own fee, and Undo brings it back" {
  tab = open_four("WEI/CHEN", "Chen/Wei", ["Never changed"])
  before = listed(tab)
  choose(tab, 1)
  tab.click("Remove traveler 1")
  expect listed(tab) == [
    "1 JONES/JONN Correct the spelling",
    "2 WEI/CHEN Put the names in the right fields",
    "3 NOVAK/TOM This booking can’t be transferred",
  ]

  expect bill(tab) == [reissue, "Total $75", new_fare]
  tab.click("Undo")
  expect listed(tab) == before and bill(tab) == [reissue, "Total $105", new_fare]
}

test "a passport that's already on the booking is noted, and costs nothing" {
  tab = open_booking(["SMITH/MARIO", "SMITH/MARIA"])
  check(tab, 1, "Smith/Maria", ["Yes", "Copy call note"])
  expect bill(tab) == ["Total $0"] and column(tab, 3) == ["None", ""]
  expect tab.copied() == """
    Traveler 1
    Another traveler: This passport is already on the booking
    Booked as: SMITH/MARIO
    Change nothing
    It belongs to traveler 2, SMITH/MARIA.
    Proof: None
    Fee: None
    Share: $0

    Not checked: traveler 2, SMITH/MARIA
    Total: $0
    """
}

test "an empty traveler doesn't make a booking of several" {
  tab = open_booking(["SMYTH/JOHN", ""])
  check(tab, 1, "Smith/John", usual + ["Has a partner flight"])
  expect tab.count(css(".summary")) == 0 and tab.texts(css(".fee")) == ["$50"]
}

// Reads the shares back from the summary and from the call note. "" is a traveler who has none.
fn expect_shares(tab: BrowserTab, total: Str, shares: List<Text>) {
  expect tab.texts(css(".total b")) == [total] and column(tab, 6) == shares
  tab.click("Copy call note")
  parts = (tab.copied() else panic("the note wasn't copied")).split_text("\n\n").list()
  for at, share in shares {
    part = parts.first_where(it => it.starts_with("Traveler {at + 1}\n"))
    expect if part is some(it) { it.ends_with("\nShare: {share}") } else { share == "" }
  }
}

fn open_smyths() -> BrowserTab {
  tab = open_booking(["SMYTH/JOHN MR", "SMYTH/ANNA MRS", "SMITH/TOM MSTR"])
  check(tab, 1, "Smith/John", usual + ["Has a partner flight"])
  check(tab, 3, "Smith/Tom")
  check(tab, 2, "Smith/Anna", usual)
  tab
}

test "two corrections share the reissue, and a name that's left alone pays nothing" {
  tab = open_smyths()
  expect tab.texts(css(".summary th")).last() == "Share"
  expect_shares(tab, "$50", ["$25", "$25", "$0"])
  tab.click("Only our flights")
  expect_shares(tab, "$0", ["$0", "$0", "$0"])
}

test "a traveler who wasn't checked has no share, and nobody has one while there's no total" {
  tab = open_smyths()
  check(tab, 3, "")
  expect_shares(tab, "$50", ["$25", "$25", ""])
  check(tab, 2, "Smith/Anne")
  expect bill(tab) == [] and column(tab, 6) == ["", "", ""]
}

test "two travelers who are both refused pay nothing but their new fares" {
  tab = open_booking(["NOVAK/TOM", "NOVAK/ANN"])
  check(tab, 1, "Novak/Ian")
  check(tab, 2, "Novak/Eve")
  expect tab.texts(css(".bill")) == ["There’s no total while travelers 1, 2 are waiting."]
  for number in [1, 2] {
    choose(tab, number)
    answer(tab, ["Never changed", "No document"])
  }

  expect_shares(tab, "$0", ["$0", "$0"])
  expect bill(tab) == ["Total $0", new_fare, "New fare, apart from the total NOVAK/EVE"]
  expect not tab.is_visible("Next call on this booking")
  expect tab.texts(css(".bill q"))
    == ["There’s nothing to pay but new fares for NOVAK/IAN and NOVAK/EVE."]
}

test "a share is the own fee and a part of the reissue, with a new fare apart" {
  tab = open_four("HALL/RUHT", "Hall/Ruth", usual)
  choose(tab, 1)
  expect_shares(tab, "$105", ["$47", "$42", "$16", "$0"])
  expect bill(tab) == [reissue, "Total $105", new_fare]
  tab.click("Only our flights")
  expect_shares(tab, "$55", ["$30", "$25", "$0", "$0"])
}

test "the shares follow a removal and its Undo" {
  tab = open_four("HALL/RUHT", "Hall/Ruth", usual)
  choose(tab, 1)
  tab.click("Remove traveler 1")
  expect_shares(tab, "$75", ["$50", "$25", "$0"])
  tab.click("Undo")
  expect_shares(tab, "$105", ["$47", "$42", "$16", "$0"])
}

test "the dollars left over go to the earliest listed, whoever is interviewed first" {
  names = ["JOHN", "ANNA", "PETER", "RUTH", "OLIVER", "GRACE", "HENRY", "LUCY", "DAVID"]
  tab = open_tab("/")
  paste_list(tab, names.map(name => "SMYTH/{name}").join("\n"))
  first = each(0, 6)
  for turn in 0..9 {
    at = (first + turn) % 9
    check(tab, at + 1, "Smith/{names[at]}", usual + ["Has a partner flight"])
  }

  expect_shares(tab, "$50", ["$6", "$6", "$6", "$6", "$6", "$5", "$5", "$5", "$5"])
}

test "a name that's changed for its formatting, or put back, takes no part of the reissue" {
  tab = open_booking(["WEI/CHEN", "HILL/BO", "SMYTH/JOHN"])
  check(tab, 1, "Chen/Wei", ["Never changed"])
  check(tab, 2, "Hall/Bo", ["Changed before"])
  type_name(tab, "Original", "HALL/BO")
  tab.click("Same date")
  check(tab, 3, "Smith/John", usual + ["Has a partner flight"])
  expect column(tab, 3) == ["CHEN/WEI", "HALL/BO", "SMITH/JOHN"]
  expect_shares(tab, "$50", ["$0", "$0", "$50"])
}

test "an empty traveler doesn't move anybody's share to another row" {
  tab = open_booking(["", "SMITH/JANE", "SMYTH/JOHN"])
  check(tab, 2, "Jones/Jane", married)
  check(tab, 3, "Smith/John", usual + ["Copy call note"])
  expect column(tab, 1) == ["2. SMITH/JANE", "3. SMYTH/JOHN"] and column(tab, 6) == ["$55", "$25"]
  expect tab.copied()?.contains("Share: $55\n\nTraveler 3") == true
}

test "a booking of one has no share" {
  tab = open_booking(if each(true, false) { ["SMYTH/JOHN"] } else { ["SMYTH/JOHN", ""] })
  check(tab, 1, "Smith/John", usual + ["Has a partner flight", "Copy call note"])
  expect tab.texts(css(".fee")) == ["$50"] and not tab.screen().contains("Share")
  note = tab.copied() else panic("the note wasn't copied")
  expect note.ends_with("Fee: $50") and not note.contains("Share")
}

// Checks that these are the words of the summary's names, that none is split over two lines, and
// that nothing scrolls sideways.
fn expect_whole_words(tab: BrowserTab, width: Int, words: List<Text>) {
  tab.resize(width, 800)
  expect tab.texts(css(".summary .word")) == words
  for box in tab.bounding_boxes(css(".summary .word")) { expect box.height < 24.0 }
  expect not tab.overflows_horizontally(css("html, .summary, .summary div, .summary td"))
}

test "the summary splits no word of a name, on a desktop or a phone" {
  set_time_limit(120s)
  tab = open_booking(["BYRNE/SIOBHAN", "FEATHERSTONEHAUGH/ALEXAND"])
  check(tab, 1, "Okafor/Siobhán", married)
  expect_shares(tab, "$80", ["$80", ""])
  for width in [1280, 844, 390] {
    expect_whole_words(tab, width, [
      "BYRNE/", "SIOBHAN", "OKAFOR/", "SIOBHAN", "BYRNE/", "SIOBHAN", "FEATHERSTONEHAUGH/",
      "ALEXAND",
    ])
  }
}

test "24 of the widest letters stay whole in every column, a new fare and the words to say" {
  set_time_limit(120s)
  (booked, renamed, stranger) = ("W".repeat(24), "M".repeat(24), "Q".repeat(23))
  tab = open_booking(["{booked}/FNU", "DE LA CRUZ/TOM"])
  check(tab, 1, renamed, ["Never changed", "Uses both names", "Same date", "Has a partner flight"])
  check(tab, 2, "O/{stranger}", ["Never changed", "No document"])
  expect column(tab, 1) == ["1. {booked}/FNU", "2. DE LA CRUZ/TOM"]
  for width in [1280, 390, 360, 320] {
    expect_whole_words(tab, width, [
      "{booked}/", "FNU", "{renamed}/", "FNU", "{booked}/", "FNU", "DE", "LA", "CRUZ/", "TOM",
      "O/", stranger, "O/", stranger,
    ])
  }
}
