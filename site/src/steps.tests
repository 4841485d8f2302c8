// Steps that the page's tests share.
import test_tabs { BrowserTab, open_tab }

// Types a name that's written as SURNAME/GIVEN into its two fields.
pub fn type_name(tab: BrowserTab, owner: Str, line: Str) {
  (surname, given) = line.cut('/')
  tab.type("{owner} surname", surname)
  tab.type("{owner} given names", given else "")
}

pub fn open_call(booked: Str, passport: Str) -> BrowserTab {
  tab = open_tab("/")
  type_name(tab, "Booking", booked)
  type_name(tab, "Passport", passport)
  tab
}

pub fn answer(tab: BrowserTab, choices: [Str]) {
  for choice in choices { tab.click(choice) }
}
