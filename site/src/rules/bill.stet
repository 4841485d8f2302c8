// Adds up what a whole booking pays, and each traveler's share of it.
import ./interview { Ruling }
import ./party { Traveler, is_settled }
import ./policy { Charge }

pub data Bill {
  total: Int,
  has_reissue: Bool,
  // These are in the travelers' order, with none for anybody who wasn't checked.
  shares: List<Int?>,
  // The name for each new booking, whose price this page doesn't know.
  new_fares: List<Text>,
}

// The summary and the call note give these two lines in the same words.
pub const reissue_label: Text = "{Charge.partner_reissue.label}, once for the booking"
pub const new_fare_label: Text = "New fare, apart from the total"

// Returns none until somebody has an outcome, and nobody is waiting.
pub fn bill_for(travelers: [Traveler]) -> Bill? {
  claim (result is not none)
    == ((any it in travelers { it.ruling() is not none })
      and every it in travelers { it.ruling() is not none or not it.is_checked() })
  claim if result is some(bill) {
    bill.total == amount_due(travelers.filter_map(it => it.ruling()))
  }

  // The shares add up to the total exactly.
  claim if result is some(bill) { bill.shares.sum(share => share else 0) == bill.total }
  claim if result is some(bill) { are_shares_due(bill.shares, travelers) }

  // Nobody's share is more than they'd pay alone, so what's free stays free.
  claim if result is some(bill) { costs_nobody_more(bill.shares, travelers) }

  if is_settled(travelers) { add_up(travelers) } else { none }
}

fn add_up(travelers: [Traveler]) -> Bill {
  spec outcomes = travelers.filter_map(it => it.ruling())
  claim result.total == amount_due(outcomes)
  claim result.has_reissue == any ruling in outcomes { ruling.needs_reissue() }

  // Nobody pays more for traveling together.
  claim result.total <= outcomes.sum(ruling => ruling.fee())

  rulings = travelers.filter_map(it => it.ruling())
  prove every ruling in rulings {
    ruling.fee() >= ruling.own_fee() + (if ruling.needs_reissue() { 50 } else { 0 })
  }

  has_reissue = rulings.any(ruling => ruling.needs_reissue())
  reissue = if has_reissue { Charge.partner_reissue.dollars } else { 0 }
  Bill {
    total: rulings.sum(ruling => ruling.own_fee()) + reissue,
    has_reissue,
    shares: shares_for(travelers),
    new_fares: rulings.filter(it => it.remedy is :refuse(_)).map(it => it.ticket.line()),
  }
}

// Only those who would pay the reissue alone take a part of it, so a name that's changed for its
// formatting, or to undo an earlier change, stays free.
fn shares_for(travelers: [Traveler]) -> List<Int?> {
  claim are_shares_due(result, travelers) and costs_nobody_more(result, travelers)
  claim result.sum(share => share else 0) == amount_due(travelers.filter_map(it => it.ruling()))

  payers = travelers.count(pays_reissue)
  var shares = List<Int?>(), earlier = 0
  for at, traveler in travelers {
    invariant costs_nobody_more(shares, travelers[..at])
    invariant earlier == travelers[..at].count(pays_reissue)
    invariant shares.size == at
      and every done in 0..at { shares[done] == share_due(travelers, done) }
    invariant shares.sum(share => share else 0)
      == travelers[..at].filter_map(it => it.ruling()).sum(ruling => ruling.own_fee())
        + (if payers == 0 { 0 } else { earlier * (50 / payers) + min(earlier, 50 % payers) })

    var part = 0
    if pays_reissue(traveler) {
      part = part_of_reissue(payers, earlier)
      earlier += 1
    }

    prove if traveler.ruling() is some(ruling) { 0 <= ruling.own_fee() + part <= ruling.fee() }
    shares.push(traveler.ruling().map(ruling => ruling.own_fee() + part))
  }

  shares
}

fn pays_reissue(traveler: Traveler) -> Bool { traveler.ruling()?.needs_reissue() == true }

// The dollars that are left over go one each to the payers who are listed first.
fn part_of_reissue(payers: Int, earlier: Int) -> Int {
  dollars = Charge.partner_reissue.dollars
  dollars / payers + (if earlier < dollars % payers { 1 } else { 0 })
}

// What the agent says about the total.
pub fn Bill.script(self) -> Text {
  fares = if @new_fares.size == 1 { "a new fare" } else { "new fares" }
  extra = "{fares} for {@new_fares.join(" and ")}"
  if @total == 0 {
    return if @new_fares.is_empty() {
      "There’s nothing to pay."
    } else {
      "There’s nothing to pay but {extra}."
    }
  }

  var words = "The total is ${@total}"
  if @has_reissue {
    words.add(", including one ${Charge.partner_reissue.dollars} reissue for the partner airline")
  }

  if @new_fares.is_empty() { "{words}." } else { "{words}. That doesn’t include {extra}." }
}

// The rest of this file is for the claims, and is never run.

// Everybody with an outcome has a share, which is their own fee and their part of the reissue.
spec fn are_shares_due(shares: [Int?], travelers: [Traveler]) -> Bool {
  shares.size == travelers.size
    and every at in 0..shares.size { shares[at] == share_due(travelers, at) }
}

spec fn costs_nobody_more(shares: [Int?], travelers: [Traveler]) -> Bool {
  every at, it in travelers {
    if it.ruling() is some(ruling) {
      shares.get(at) is some(some(share)) and 0 <= share <= ruling.fee()
    }
  }
}

spec fn share_due(travelers: [Traveler], at: Int) -> Int? {
  ruling = try travelers[at].ruling()
  if not ruling.needs_reissue() { return ruling.own_fee() }
  payers = travelers.count(pays_reissue)
  gets_spare_dollar = travelers[..at].count(pays_reissue) < 50 % payers
  ruling.own_fee() + 50 / payers + (if gets_spare_dollar { 1 } else { 0 })
}

spec fn amount_due(rulings: [Ruling]) -> Int {
  rulings.sum(ruling => ruling.own_fee())
    + (if any ruling in rulings { ruling.needs_reissue() } { 50 } else { 0 })
}

pub proof fn order_doesnt_matter(one: [Ruling], other: [Ruling]) {
  require is_permutation(one, other)
  claim amount_due(one) == amount_due(other)
}
