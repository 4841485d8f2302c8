// Steps that the page's tests share.
import test_tabs { BrowserTab, css, open_tab }

// Types a name that's written as SURNAME/GIVEN into its two fields.
pub fn type_name(tab: BrowserTab, owner: Str, line: Str) {
  (surname, given) = line.cut('/')
  tab.type("{owner} surname", surname)
  tab.type("{owner} given names", given else "")
}

pub fn open_call(booked: Str, passport: Str) -> BrowserTab {
  tab = open_tab("/")
  type_name(tab, "Booking", booked)
  type_name(tab, "Passport", passport)
  tab
}

pub fn answer(tab: BrowserTab, choices: [Str]) {
  for choice in choices { tab.click(choice) }
}

// Types each traveler's booked name by hand, and leaves the last one chosen.
pub fn open_booking(names: [Str]) -> BrowserTab {
  tab = open_tab("/")
  for at, name in names {
    if at > 0 { tab.click("Add a traveler") }
    type_name(tab, "Booking", name)
  }

  tab
}

pub fn paste_list(tab: BrowserTab, list: Str) {
  tab.click("Paste a list")
  tab.paste("List of travelers", list)
  tab.click("Replace the travelers")
}

pub fn choose(tab: BrowserTab, number: Int) { tab.click(css("[role=tab]:nth-child({number})")) }

// Chooses a traveler, types their passport and answers their questions.
pub fn check(tab: BrowserTab, number: Int, passport: Str, choices: [Str] = []) {
  choose(tab, number)
  type_name(tab, "Passport", passport)
  answer(tab, choices)
}

pub fn listed(tab: BrowserTab) -> List<Text> { tab.texts(css("[role=tab]")) }

pub const usual: List<Str> = ["Never changed", "Same date"]

pub fn open_choices(tab: BrowserTab) -> List<Text> { tab.texts(css("[aria-current=step] button")) }

// Each call that was cleared in the last ten seconds has its own Undo, and F8 goes to the newest.
pub fn undo_latest(tab: BrowserTab) {
  tab.press("f8")
  tab.press("enter")
}

// Returns the verdict, the remedy, the name and the fee.
pub fn outcome(tab: BrowserTab) -> List<Text> {
  tab.texts(css(".verdict, .banner h2, .line, .fee"))
}
