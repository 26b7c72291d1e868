// The secretary's list of members. For anyone else the query is refused, and they get the error
// page.
import fields
import icons { Icon }
import extra/data_table
import ../../src/people { Person }
import ../../src/roll
import ./applications { Applications }
import ./layout { Shell }
import ./person_dialogs { InviteDialog, PersonDialog }

data PersonRow {
  id: Text,
  name: Text,
  card: Int?,
  town: Text,
  truck_count: Int,
  plates: Text,
  standing: Text,
}

PersonRow is fields.Fields

fn row_for(person: Person) -> PersonRow {
  trucks = person.entry?.trucks else []
  PersonRow {
    id: person.id,
    name: person.name,
    card: person.entry?.card,
    town: person.entry?.contact.town else "",
    truck_count: trucks.size,
    plates: trucks.map(truck => truck.plate).join(", "),
    standing: standing_of(person),
  }
}

// A secretary's role always shows, since accepting or being restored is all it takes to use it.
fn standing_of(person: Person) -> Str {
  is_secretary = person.role is :secretary
  if person.is_disabled {
    return if is_secretary { "Suspended secretary" } else { "Suspended" }
  }

  if person.is_invited {
    return if is_secretary { "Invited as secretary" } else { "Invited" }
  }

  if is_secretary { return "Secretary" }
  if person.entry is none { "Not on the roll" } else { "Owner" }
}

view PeopleScreen() at "/people" in Shell {
  live everyone = await Server.people.list()
  live waiting = await Server.roll.applications()
  var is_inviting = false
  var open_id = ""

  live owner_count = @everyone.count(person => person.entry is not none and not person.is_disabled)
  live rows = @everyone.map(row_for)
  live columns = [
    data_table.column("name", "Name"),
    data_table.column("card", "Card"),
    data_table.column("town", "Town"),
    data_table.column("truck_count", "Trucks", also_shows: ["plates"]),
    data_table.column("standing", "Standing", filter: true),
  ]
  live table = data_table.table(@rows, row => row.id, @columns, default_sort: "name")

  <title>"Members"</title>
  <header>
    <hgroup>
      <h1>"Members"</h1>
      <p>"{@owner_count.with_noun("owner", "owners")} on the roll"</p>
    </hgroup>
    <button on.click={@is_inviting = true}><Icon name={icons.mail}/>"Invite someone"</button>
  </header>
  <Applications waiting={@waiting}/>
  <data_table.DataTable table={@table} label="Members">
    view cell(row, field) {
      match field {
        "name" => <button class="link" on.click={@open_id = row.id}>{row.name}</button>
        "card" => if row.card is some(card) { "{card}" }
        else => "{@table.cell_text(row, field)}"
      }
    }
  </data_table.DataTable>

  if @is_inviting { <InviteDialog on.close={@is_inviting = false}/> }
  if @everyone.first_where(it => it.id == @open_id) is some(person) {
    <PersonDialog person={person} on.close={@open_id = ""}/>
  }
}
