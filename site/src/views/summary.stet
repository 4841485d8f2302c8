// Every traveler's outcome and share, and what the booking pays.
import fields
import extra/data_table
import ../desk
import ../rules/advice { advice_for, standing }
import ../rules/bill { Bill, bill_for }
import ../rules/party { Traveler }
import ../rules/policy { Charge }
import ./name_text { NameText, TextWithNames }
import ./outcome { Closing }

data Row {
  id: Int,
  traveler: Text,
  outcome: Text,
  name: Text,
  proof: Text,
  fee: Text,
  share: Text,
  // The names that the cells mention.
  booked: Text,
  to_enter: Text?,
  original: Text?,
}

Row is fields.Fields

fn rows_for(travelers: [Traveler], bill: Bill?) -> List<Row> {
  var rows = List<Row>()
  for at, traveler in travelers {
    share = if bill is some(it) { it.shares[at] } else { none }
    if not traveler.form.is_empty() { rows.push(row_for(traveler, share)) }
  }

  rows
}

fn row_for(traveler: Traveler, share: Int?) -> Row {
  open = Row {
    id: traveler.id,
    traveler: "{traveler.number}. {traveler.form.label()}",
    outcome: standing(traveler),
    name: "",
    proof: "",
    fee: "",
    share: if share is some(dollars) { "${dollars}" } else { "" },
    booked: traveler.form.label(),
    to_enter: traveler.new_name()?.line(),
    original: traveler.call?.booking.original()?.line(),
  }

  advice = advice_for(traveler, true) else return open
  Row {
    ..open,
    name: open.to_enter else "None",
    proof: if advice.proof.is_empty() { "None" } else { advice.proof.join("; ") },
    fee: advice.fee,
  }
}

fn names_in(row: Row, field: Str) -> List<Text> {
  match field {
    "traveler" => [row.booked]
    "name" if row.to_enter is some(name) => [name]
    "proof" if row.original is some(name) => [name]
    else => []
  }
}

pub view Summary() {
  live bill = bill_for(desk.travelers)
  live rows = rows_for(desk.travelers, @bill)
  live columns = [
    data_table.column("traveler", "Traveler", sortable: false, cell_class: "wrap"),
    data_table.column("outcome", "Outcome", sortable: false, cell_class: "wrap"),
    data_table.column("name", "Name to enter", sortable: false, cell_class: "wrap"),
    data_table.column("proof", "Proof", sortable: false, cell_class: "wrap"),
    data_table.column("fee", "Fee", sortable: false, cell_class: "wrap"),
    data_table.column("share", "Share", sortable: false, numeric: true),
  ]
  live table = data_table.table(@rows, row => "{row.id}", @columns)
  live waiting = desk.travelers.filter(it => it.is_waiting()).map(it => "{it.number}")

  <section class="panel summary" aria-labelledby="summary-heading">
    <header><h2 id="summary-heading">"Summary"</h2></header>
    <data_table.Table table={@table} label="Outcomes">
      view cell(row, field) {
        text = @table.cell_text(row, field)
        if text != "" {
          <span class="value"><TextWithNames text={text} names={names_in(row, field)}/></span>
        }
      }
    </data_table.Table>
    <div class="ending">
      <div class="bill" role="status">
        if @bill is some(bill) {
          <Total bill={bill}/>
        } else if @waiting.is_empty() {
          <p class="muted">"There’s no total until a traveler has been checked."</p>
        } else {
          <p class="muted">
            "There’s no total while "
            if @waiting.size == 1 {
              "traveler {@waiting[0]} is"
            } else {
              "travelers {@waiting.join(", ")} are"
            }
            " waiting."
          </p>
        }
      </div>
      <Closing/>
    </div>
  </section>
}

view Total(bill: Bill) {
  reissue = Charge.partner_reissue

  if bill.has_reissue {
    <p class="item">
      <span>"{reissue.label}, once for the booking"</span>" "<b>"${reissue.dollars}"</b>
    </p>
  }
  <p class="item total"><span>"Total"</span>" "<b>"${bill.total}"</b></p>
  for at, name in bill.new_fares key at {
    <p class="item">
      <span>"New fare, apart from the total"</span>" "<b><NameText name={name}/></b>
    </p>
  }
  <p class="words">
    <span>"Say"</span>" "<q><TextWithNames text={bill.script()} names={bill.new_fares}/></q>
  </p>
}
