// The union's list of brokers, which the secretary keeps.
import fields
import icons { Icon }
import extra/data_table
import ../../src/brokers { Broker }
import ../../src/warnings { Published }
import ./broker_dialogs { BrokerEditor, NewBroker }
import ./broker_search { BrokerSearch }
import ./layout { Shell }
import ../../src/account

// The table has a search of its own, which hides each row that lacks one of the typed words. That
// finds a warning's heading, but would miss much that BrokerSearch finds, such as "RK Roadlines" or
// a pasted number. So when BrokerSearch finds a broker, the search is copied into their row's
// `copy_of_search`. That's never drawn, but the table searches it, finds every word, and keeps the
// row.
data BrokerRow {
  name: Text,
  town: Text,
  phone: Text,
  spaced_phone: Text,
  copy_of_search: Text,
  warnings: Text,
}

BrokerRow is fields.Fields

fn row_for(broker: Broker, board: [Published], copy_of_search: Str) -> BrokerRow {
  standing = board.filter(warning => warning.broker.phone == broker.phone and not warning.is_lifted)
  BrokerRow {
    name: broker.name,
    town: broker.town,
    phone: broker.phone.digits,
    spaced_phone: broker.phone.spaced(),
    copy_of_search,
    warnings: standing.map(warning => Text(warning.heading.label)).join(", "),
  }
}

view BrokersScreen() at "/brokers" in Shell {
  live me = await Server.account.me()
  live listed = await Server.brokers.list()
  live board = await Server.warnings.board()
  var is_adding = false
  var editing_phone = ""
  var query = data_table.Query {}

  live wanted = BrokerSearch(@query.search)
  live rows = @listed.map(broker => {
    row_for(broker, @board, if @wanted.finds(broker) { @query.search } else { "" })
  })

  live columns = [
    data_table.column("name", "Broker"),
    data_table.column("town", "Town"),
    data_table.column("phone", "Phone", also_shows: ["spaced_phone", "copy_of_search"]),
    data_table.column("warnings", "Warnings"),
    data_table.Column { ..data_table.actions_column("Edit", 80), hidden: not @me.is_secretary },
  ]
  live table = data_table.table(
    @rows,
    row => row.phone,
    @columns,
    @query,
    default_sort: "name",
    on.query: @query = value,
  )

  <title>"Brokers"</title>
  <header>
    <hgroup><h1>"Brokers"</h1><p>"Look a broker up by name or number before you load."</p></hgroup>
    if @me.is_secretary {
      <button class="primary" on.click={@is_adding = true}>
        <Icon name={icons.plus}/>
        "Add a broker"
      </button>
    }
  </header>
  if @listed.is_empty() {
    <p class="empty">"No brokers are listed yet."</p>
  } else {
    <data_table.Search table={@table}/>
    <data_table.Table table={@table} label="Brokers">
      view cell(row, field) {
        match field {
          "phone" => <a href="tel:+91{row.phone}">{row.spaced_phone}</a>
          "warnings" => if row.warnings.is_empty() {
            <span class="muted">"None"</span>
          } else {
            <a class="danger" href="/?search={row.phone}">{row.warnings}</a>
          }
          "actions" => <button
            class="ghost small"
            aria-label="Edit {row.name}"
            on.click={@editing_phone = row.phone}
          >
            "Edit"
          </button>
          else => "{@table.cell_text(row, field)}"
        }
      }
    </data_table.Table>
    <data_table.Footer table={@table}/>
  }

  if @is_adding { <NewBroker on.close={@is_adding = false}/> }
  if @listed.first_where(it => it.phone.digits == @editing_phone) is some(broker) {
    <BrokerEditor broker={broker} on.close={@editing_phone = ""}/>
  }
}
