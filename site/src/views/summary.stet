// Every traveler's outcome and share, and what the booking pays.
import fields
import extra/data_table
import ../desk
import ../rules/advice { Advice, advice_for, standing }
import ../rules/bill { Bill, bill_for, new_fare_label, reissue_label }
import ../rules/party { Traveler }
import ../rules/policy { Charge }
import ./name_text { NameText, TextWithNames }
import ./outcome { Closing }

table Column | label: Str {
  traveler   | "Traveler"
  outcome    | "Outcome"
  name       | "Name to enter"
  proof      | "Proof"
  fee        | "Fee"
  share      | "Share"
}

// `names` are those that the text mentions, which may only break between words.
data Cell { text: Text = "", names: List<Text> = [] }

// It has a cell for each column, in order.
data Row { id: Int, cells: List<Cell> }

Row is fields.Fields

fn rows_for(travelers: [Traveler], bill: Bill?) -> List<Row> {
  var rows = List<Row>()
  for at, traveler in travelers {
    share = if bill is some(it) { it.shares[at] } else { none }
    if traveler.form.is_empty() { continue }
    advice = advice_for(traveler, true)
    cells = Column.all.map(column => cell_for(column, traveler, advice, share))
    rows.push(Row { id: traveler.id, cells })
  }

  rows
}

fn cell_for(column: Column, traveler: Traveler, advice: Advice?, share: Int?) -> Cell {
  match column {
    :traveler => {
      booked = traveler.form.label()
      Cell { text: "{traveler.number}. {booked}", names: [booked] }
    }
    :outcome => Cell { text: standing(traveler) }
    :name if traveler.new_name()?.line() is some(name) => Cell { text: name, names: [name] }
    :name if advice is not none => Cell { text: "None" }
    :proof if advice is some(it) => {
      original = traveler.call?.booking.original()?.line()
      Cell { text: it.proof_in_words(), names: if original is some(name) { [name] } else { [] } }
    }
    :fee if advice is some(it) => Cell { text: it.fee }
    :share if share is some(dollars) => Cell { text: "${dollars}" }
    :name | :proof | :fee | :share => Cell {}
  }
}

pub view Summary() {
  live bill = bill_for(desk.travelers)
  live rows = rows_for(desk.travelers, @bill)
  live columns = Column.all.map(
    column => data_table.column(
      column.name,
      column.label,
      sortable: false,
      numeric: column == :share,
      cell_class: if column == :share { none } else { "wrap" },
      has_data: false,
    )
  )
  live table = data_table.table(@rows, row => "{row.id}", @columns)
  live waiting = desk.travelers.filter(it => it.is_waiting()).map(it => "{it.number}")

  <section class="panel summary" aria-labelledby="summary-heading">
    <header><h2 id="summary-heading">"Summary"</h2></header>
    <data_table.Table table={@table} label="Outcomes">
      view cell(row, field) {
        if Column.from_name(field) is some(column) { <Value cell={row.cells[Int(column)]}/> }
      }
    </data_table.Table>
    <div class="ending">
      <div class="bill" role="status">
        if @bill is some(bill) {
          <Total bill={bill}/>
        } else if @waiting.is_empty() {
          <p class="muted">"There’s no total until a traveler has been checked."</p>
        } else {
          <p class="muted">
            "There’s no total while "
            if @waiting.size == 1 {
              "traveler {@waiting[0]} is"
            } else {
              "travelers {@waiting.join(", ")} are"
            }
            " waiting."
          </p>
        }
      </div>
      <Closing/>
    </div>
  </section>
}

view Value(cell: Cell) {
  if cell.text != "" {
    <span class="value"><TextWithNames text={cell.text} names={cell.names}/></span>
  }
}

view Total(bill: Bill) {
  if bill.has_reissue {
    <p class="item">
      <span>{reissue_label}</span>" "<b>"${Charge.partner_reissue.dollars}"</b>
    </p>
  }
  <p class="item total"><span>"Total"</span>" "<b>"${bill.total}"</b></p>
  for at, name in bill.new_fares key at {
    <p class="item">
      <span>{new_fare_label}</span>" "<b><NameText name={name}/></b>
    </p>
  }
  <p class="words">
    <span>"Say"</span>" "<q><TextWithNames text={bill.script()} names={bill.new_fares}/></q>
  </p>
}
