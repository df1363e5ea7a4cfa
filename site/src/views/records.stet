// The list of approvals, and the signed record of each.
import fields
import icons { Icon }
import time { Date }
import extra/data_table
import widgets/dialog
import ../rules/desk { Approval, Desk }
import ../rules/fares { Usd }
import ../rules/marks { RecordMark, record_mark }
import ../words/signed_sheet { SignedSheet }
import ../state
import ../words/wording
import ./backup { BackupButtons }
import ./record { RecordSheet }
import ./saving { SavingAlerts }
import ./verdict { ApprovedStamp }

// Records are numbered from 1, in the order that they were signed or restored here.
pub data Row {
  number: Int,
  code: Text,
  name: Text,
  price: Usd,
  signed_on: Date,
  signed_by: Text,
  reason: Text,
  mark: RecordMark,
}

pub Row is fields.Fields

var open_number: Int? = none

pub fn open_newest() {
  state.show(:records)
  @open_number = state.desk.approvals.size
}

fn rows(desk: Desk) -> List<Row> {
  approvals = desk.approvals
  List
    .filled_by(approvals.size, at => {
      (fare, signature) = (approvals[at].fare, approvals[at].signature)
      Row {
        number: at + 1,
        code: fare.code,
        name: fare.name,
        price: fare.price,
        signed_on: Date.from_day_number(signature.on),
        signed_by: signature.by,
        reason: signature.reason,
        mark: record_mark(desk, fare),
      }
    })
    .sorted_by(row => (row.signed_on.day_number(), row.number))
    .reversed()
}

pub view RecordsScreen() {
  live columns = [
    data_table.column("code", "Fare"),
    data_table.column("name", "Name", cell_class: "wrap"),
    data_table.column("price", "Price", numeric: true),
    data_table.column("signed_on", "Approved"),
    data_table.column("signed_by", "By", cell_class: "wrap"),
    data_table.column("reason", "Reason", sortable: false, cell_class: "wrap"),
    data_table.column("mark", "Fare now"),
  ]
  live table = data_table.table(rows(state.desk), row => "{row.number}", @columns)

  <section class="panel">
    <header>
      <hgroup>
        <h2>"Approval records"</h2>
        <p>
          "Each record stays as it was signed, whatever happens to the fares or the travelers afterward."
        </p>
      </hgroup>
      <BackupButtons/>
    </header>
    <data_table.Table
      table={@table}
      class="many-columns"
      label="Approval records"
      empty="Nothing has been approved yet. Open a proposal's approval record to sign it."
    >
      view cell(row, field) {
        match field {
          "code" => <button
            class="link"
            aria-label="Open record {row.number}, {row.code}"
            on.click={@open_number = row.number}
          >
            {row.code}
          </button>
          "price" => "{wording.money(row.price)}"
          "signed_on" => "{wording.date(row.signed_on.day_number())}"
          "mark" => <span
            class="badge"
            class.success={row.mark == :unchanged}
            class.warning={row.mark == :changed}
          >
            {row.mark.title}
          </span>
          else => "{@table.cell_text(row, field)}"
        }
      }
    </data_table.Table>
    if @table.page_count > 1 { <data_table.Footer table={@table}/> }
  </section>
  if @open_number is some(number) and state.desk.approvals.get(number - 1) is some(approval) {
    <SignedRecord approval={approval} on.close={@open_number = none}/>
  }
}

view SignedRecord(approval: Approval, on.close) {
  live signature = approval.signature
  live sheet = SignedSheet.of(approval)

  <dialog.Dialog class="sheet-dialog" aria-label="Signed record" on.close={on.close()}>
    <div class="sheet-body" tabindex="0" autofocus>
      <RecordSheet
        route={approval.route}
        review={@sheet.review}
        summary={@sheet.summary}
        shows_travelers={@sheet.shows_travelers}
      >
        <ApprovedStamp/>
        <p class="signature">
          "Approved by " <b>{@signature.by}</b> " on {wording.date(@signature.on)}."
          if not @signature.reason.is_empty() { " “{@signature.reason}”" }
        </p>
      </RecordSheet>
    </div>
    <div class="sheet-foot">
      <SavingAlerts/>
      <button on.click={Window.print()}><Icon name={icons.printer}/>"Print"</button>
      <button class="primary" on.click={on.close()}>"Close"</button>
    </div>
  </dialog.Dialog>
}
