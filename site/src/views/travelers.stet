// The travelers whose trips and money every proposal is tried against.
import fields
import icons { Icon }
import extra/data_table
import widgets/toasts
import ../words/habits
import ../words/refusals
import ../rules/fares { Usd }
import ../rules/travelers { Traveler }
import ../state
import ../words/wording
import ./traveler_editor { TravelerEditor }
import ./undo

pub data Row { name: Text, purpose: Text, habits: Text, passengers: Int, limit: Usd? }

pub Row is fields.Fields

fn row_of(traveler: Traveler) -> Row {
  Row {
    name: traveler.name,
    purpose: if traveler.purpose == :business { "Business" } else { "Vacation" },
    habits: habits.habit(traveler),
    passengers: traveler.passengers,
    limit: traveler.limit,
  }
}

// `opened` is none for a new traveler.
data Editing { opened: Traveler? }

var editing: Editing? = none

fn remove(traveler: Traveler) {
  place = state.remove_traveler(traveler) catch refused {
    toasts.show("{traveler.name} can't be removed. {refusals.of_roster(refused)}", kind: :error)
    return
  }

  undo.offer(:traveler(place, traveler))
}

pub view TravelersScreen() {
  live columns = [
    data_table.column("name", "Name", cell_class: "wrap"),
    data_table.column("purpose", "Purpose"),
    data_table.column("habits", "Habits", sortable: false, cell_class: "wrap"),
    data_table.column("passengers", "Passengers", numeric: true),
    data_table.column("limit", "Limit", numeric: true),
    data_table.actions_column("Actions", width: 96),
  ]
  live table = data_table.table(state.travelers.map(row_of), row => row.name, @columns)

  <section class="panel">
    <header>
      <hgroup>
        <h2>"Travelers"</h2>
        <p>
          "A proposal is tried on each of their trips. A limit is the most that one passenger would pay."
        </p>
      </hgroup>
      <button class="primary" on.click={@editing = Editing { opened: none }}>
        <Icon name={icons.plus}/>
        "Add a traveler"
      </button>
    </header>
    <data_table.Table table={@table} label="Travelers">
      view cell(row, field) {
        match field {
          "limit" => "{row.limit.map(wording.money) else "None"}"
          "actions" => <Actions name={row.name}/>
          else => "{@table.cell_text(row, field)}"
        }
      }
    </data_table.Table>
  </section>
  if @editing is some(open) {
    <TravelerEditor opened={open.opened} on.close={@editing = none}/>
  }
}

view Actions(name: Str) {
  traveler = state.travelers.first_where(it => it.name == name) else return

  <div class="actions">
    <button
      class="ghost icon small"
      aria-label="Edit {name}"
      data-tip="Edit"
      on.click={@editing = Editing { opened: traveler }}
    >
      <Icon name={icons.pencil}/>
    </button>
    <button
      class="ghost icon small"
      aria-label="Remove {name}"
      data-tip="Remove"
      on.click={remove(traveler)}
    >
      <Icon name={icons.trash}/>
    </button>
  </div>
}
