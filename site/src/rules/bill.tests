// Checks whole bookings against a model that's worked out by hand from the Policy sheet.
import ./form { Form, Input, Typed }
import ./party { Party }

// `fee` and `is_reissued` are what each would get alone. Mario has handed over his twin's passport.
table Member | booked: Str   | passport: Str | original: Str? | fee: Int | is_reissued: Bool {
  married    | "SMITH/JANE"  | "Jones/Jane"  | none           | 30       | true
  repeat     | "JONES/JONN"  | "Jones/John"  | "JONES/JON"    | 25       | true
  first_slip | "SMYTH/ANNA"  | "Smith/Anna"  | none           | 0        | true
  restored   | "HILL/BO"     | "Hall/Bo"     | "HALL/BO"      | 0        | false
  swapped    | "WEI/CHEN"    | "Chen/Wei"    | none           | 0        | false
  stranger   | "NOVAK/TOM"   | "Novak/Ian"   | none           | 0        | false
  right      | "SUKARNO/FNU" | "Sukarno"     | none           | 0        | false
  mario      | "SMITH/MARIO" | "Smith/Maria" | "SMITH/MARIOS" | 25       | true
  maria      | "SMITH/MARIA" | ""            | none           | 0        | false
}

// Each member's place in the list, and their turn to be interviewed.
data Seat { member: Member, place: u8, turn: u8 }

fn inputs_for(member: Member) -> List<Input> {
  [
    :was_changed(member.original is not none),
    :original(:surname(member.original else "")),
    :explanation(if member == :married { :documented(:marriage) } else { :undocumented }),
    :same_birth_date(true),
  ]
}

// Deals the reissue out a dollar at a time, going round its payers from the top of the list.
fn shares_by_hand(members: [Member], paying: [Member], reissue: Int) -> List<Int?> {
  var owed = Map.of(paying, it => (it, it.fee))
  payers = paying.filter(it => it.is_reissued)
  for dollar in 0..reissue { owed[payers[dollar % payers.size]] += 1 }
  members.map(it => if it == :maria { none } else { some(owed.get(it) else 0) })
}

test "the total and its shares are the own fees and one reissue at most, in any order" (
  drawn: List<Seat>,
  has_partner: Bool,
) {
  seats = Member.all
    .filter_map(member => drawn.first_where(it => it.member == member))
    .sorted_by(it => it.place)
  if seats.is_empty() { return }

  var party = Party.of(seats.map(it => Form {
    booked: Typed.from_line(it.member.booked),
    passport: Typed.from_line(it.member.passport),
  }))

  party.answer_partner_flight(has_partner)
  for id in party.forms.keys().sorted_by(id => seats[id].turn) {
    for input in inputs_for(seats[id].member) { party.enter(id, input) }
    for other in party.forms.keys() { party.answer_clash(id, other, true) }
  }

  members = seats.map(it => it.member)
  paying = members.filter(it => it != :mario or not members.has(:maria))
  reissue = if has_partner and paying.any(it => it.is_reissued) { 50 } else { 0 }
  due: Int? = if members == [:maria] { none } else { paying.sum(it => it.fee) + reissue }
  found = bill_for(party.travelers())
  expect found?.total == due
  if found is some(bill) {
    expect bill.shares == shares_by_hand(members, paying, reissue)
    expect bill.shares.sum(it => it else 0) == bill.total
  }

  expect (found?.new_fares == ["NOVAK/IAN"]) == members.has(:stranger)
}
