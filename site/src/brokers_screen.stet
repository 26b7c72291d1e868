// The union's list of brokers, which the secretary keeps.
import calls
import editing { Draft }
import fields
import icons { Icon }
import extra/data_table { DataTable }
import widgets/dialog
import ../../src/brokers { Broker }
import ./layout { Field, Shell }
import ../../src/account

data BrokerRow { name: Text, town: Text, phone: Text }

BrokerRow is fields.Fields

view BrokersScreen() at "/brokers" in Shell {
  live me = await Server.account.me()
  live listed = await Server.brokers.list()
  var is_adding = false
  var editing_phone = ""

  live rows = @listed.map(it => BrokerRow { name: it.name, town: it.town, phone: it.phone.digits })
  live columns = [
    data_table.column("name", "Broker"),
    data_table.column("town", "Town"),
    data_table.column("phone", "Phone"),
    data_table.Column { ..data_table.actions_column("Edit", 80), hidden: not @me.is_secretary },
  ]
  live table = data_table.table(@rows, row => row.phone, @columns, default_sort: "name")

  <title>"Brokers"</title>
  <header>
    <hgroup><h1>"Brokers"</h1><p>"Look a broker up by name or number before you load."</p></hgroup>
    if @me.is_secretary {
      <button class="primary" on.click={@is_adding = true}>
        <Icon name={icons.plus}/>
        "Add a broker"
      </button>
    }
  </header>
  if @listed.is_empty() {
    <p class="empty">"No brokers are listed yet."</p>
  } else {
    <data_table.Search table={@table}/>
    <data_table.Table table={@table} label="Brokers">
      view cell(row, field) {
        match field {
          "phone" => <a href="tel:+91{row.phone}">"{row.phone[..5]} {row.phone[5..]}"</a>
          "actions" => <button
            class="ghost small"
            aria-label="Edit {row.name}"
            on.click={@editing_phone = row.phone}
          >
            "Edit"
          </button>
          else => "{@table.cell_text(row, field)}"
        }
      }
    </data_table.Table>
    <data_table.Footer table={@table}/>
  }

  if @is_adding { <NewBroker on.close={@is_adding = false}/> }
  if @listed.first_where(it => it.phone.digits == @editing_phone) is some(broker) {
    <BrokerEditor broker={broker} on.close={@editing_phone = ""}/>
  }
}

view NewBroker(on.close) {
  <dialog.Dialog aria-label="New broker" on.close={on.close()}>
    <h2>"New broker"</h2>
    <form
      on.submit={
        await Server.brokers.add(form)
        await on.close()
      }
    >
      <Field label="Name" name="name" required autocomplete="off"/>
      <Field label="Town" name="town" required autocomplete="off"/>
      <Field
        label="Phone number"
        hint="Complaints are matched by this, so give the number that owners call for loads."
        name="phone"
        type="tel"
        required
        autocomplete="off"
      />
      <footer>
        <button class="primary">"Add to the list"</button>
        <button type="button" on.click={on.close()}>"Cancel"</button>
      </footer>
    </form>
  </dialog.Dialog>
}

view BrokerEditor(broker: Broker, on.close) {
  live decision = calls.deciding_on(broker)
  var draft = Draft.of(broker)

  <dialog.Dialog aria-label="Edit broker" on.close={on.close()}>
    <h2>"The broker on {broker.phone.spaced()}"</h2>
    <form
      edits={edit @draft}
      key={broker.phone.digits}
      on.submit={
        await Server.brokers.correct(broker.phone, form)
        await on.close()
      }
    >
      <Field label="Name" value={edit @draft.name} required/>
      <Field label="Town" value={edit @draft.town} required/>
      <footer>
        <button class="primary">"Save"</button>
        <button type="button" on.click={on.close()}>"Cancel"</button>
        <button
          type="button"
          class="ghost danger end"
          on.click={
            await Server.brokers.remove(@decision.seen)
            await on.close()
          }
        >
          "Remove from the list"
        </button>
      </footer>
    </form>
  </dialog.Dialog>
}
