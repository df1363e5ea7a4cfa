// The fares that are on sale, which every proposal is compared with.
import fields
import icons { Icon }
import time { Date }
import extra/data_table
import ../rules/desk { Desk }
import ../rules/draft { Dates, Draft }
import ../rules/fares { Fare, Usd }
import ../rules/marks { FareMark, fare_mark }
import ../state
import ../words/wording
import ./fare_editor { FareEditor }
import ./proposal
import ./undo

pub data Row {
  code: Text,
  name: Text,
  ticket: Text,
  price: Usd,
  season: Text,
  restrictions: Text,
  refund: Text,
  mark: FareMark?,
}

pub Row is fields.Fields

fn row_of(fare: Fare, desk: Desk) -> Row {
  restrictions = wording.restrictions(fare)
  Row {
    code: fare.code,
    name: fare.name,
    ticket: wording.kind(fare),
    price: fare.price,
    season: wording.span(fare.season),
    restrictions: if restrictions.is_empty() { "None" } else { restrictions.join(" · ") },
    refund: wording.refund(fare.refund),
    mark: fare_mark(desk, fare),
  }
}

data Editing { start: Draft, opened: Fare? }

var editing: Editing? = none

fn add_fare() {
  season = Dates { first: Date.from_day_number(state.today) }
  @editing = Editing { start: Draft { season }, opened: none }
}

fn withdraw(fare: Fare) {
  state.withdraw(fare.code)
  undo.offer(:fare(fare))
}

pub view ExistingScreen() {
  live columns = [
    data_table.column("code", "Code"),
    data_table.column("name", "Name", cell_class: "wrap"),
    data_table.column("ticket", "Ticket"),
    data_table.column("price", "Price", numeric: true),
    data_table.column("season", "Season", sortable: false, cell_class: "wrap"),
    data_table.column("restrictions", "Restrictions", sortable: false, cell_class: "wrap"),
    data_table.column("refund", "Refund terms", cell_class: "wrap"),
    data_table.column("mark", "Approval"),
    data_table.actions_column("Actions", width: 130),
  ]
  live rows = state.desk.fares.map(fare => row_of(fare, state.desk))
  live table = data_table.table(@rows, row => row.code, @columns, default_sort: "price")

  <section class="panel">
    <header>
      <hgroup>
        <h2>"Existing fares"</h2>
        <p>
          "A proposal is compared with each round trip here, and with every pair of one-way tickets."
        </p>
      </hgroup>
      <label class="route">
        <span>"Route"</span>
        <input maxlength="60" value={state.desk.route} on.input={state.rename_route(value)}/>
      </label>
      <button class="primary" on.click={add_fare()}><Icon name={icons.plus}/>"Add a fare"</button>
    </header>
    <data_table.Table
      table={@table}
      class="many-columns"
      label="Existing fares"
      empty="No fares are on sale. Add the ones that a proposal should be compared with."
    >
      view cell(row, field) {
        match field {
          "code" => <code>{row.code}</code>
          "price" => "{wording.money(row.price)}"
          "mark" => if row.mark is some(mark) {
            <span class="badge {if mark == :approved { "success" } else { "warning" }}">
              {mark.title}
            </span>
          }
          "actions" => <Actions code={row.code}/>
          else => "{@table.cell_text(row, field)}"
        }
      }
    </data_table.Table>
    if @table.page_count > 1 { <data_table.Footer table={@table}/> }
  </section>
  if @editing is some(open) {
    <FareEditor start={open.start} opened={open.opened} on.close={@editing = none}/>
  }
}

view Actions(code: Str) {
  fare = state.desk.fares.first_where(it => it.code == code) else return

  <div class="actions">
    if fare.kind == :round_trip {
      <button
        class="ghost icon small"
        aria-label="Start a proposal from {code}"
        data-tip="Start a proposal from it"
        on.click={proposal.start_from(Fare { ..fare, code: "" })}
      >
        <Icon name={icons.copy_plus}/>
      </button>
    }
    <button
      class="ghost icon small"
      aria-label="Edit {code}"
      data-tip="Edit"
      on.click={@editing = Editing { start: Draft.of(fare), opened: fare }}
    >
      <Icon name={icons.pencil}/>
    </button>
    <button
      class="ghost icon small"
      aria-label="Withdraw {code}"
      data-tip="Withdraw"
      on.click={withdraw(fare)}
    >
      <Icon name={icons.trash}/>
    </button>
  </div>
}
