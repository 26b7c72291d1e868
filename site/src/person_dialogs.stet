// The dialogs in which the secretary invites someone, or changes their account.
import widgets/dialog
import widgets/toasts
import ../../src/people { Person }
import ./parts { Field, PhoneLink }
import ./trucks { TruckList }

pub view InviteDialog(on.close) {
  <dialog.Dialog aria-label="Invitation" on.close={on.close()}>
    <h2>"Invitation"</h2>
    <form
      on.submit={
        await Server.people.invite(form)
        toasts.show("The invitation is on its way.", kind: :success)
        await on.close()
      }
    >
      <Field label="Their name" name="name" required autocomplete="off"/>
      <Field label="Their email" name="email" type="email" required autocomplete="off"/>
      <label>
        "Their role"
        <select name="role">
          <option value="member">"Member"</option>
          <option value="secretary">"Secretary"</option>
        </select>
      </label>
      <p class="muted">
        "A member still applies for the roll, with their card. {secretary_powers}"
      </p>
      <footer>
        <button class="primary">"Invite"</button>
        <button type="button" on.click={on.close()}>"Cancel"</button>
      </footer>
    </form>
  </dialog.Dialog>
}

const secretary_powers = "A secretary sees every match, and can demote or suspend you."

pub view PersonDialog(person: Person, on.close) {
  <dialog.Dialog aria-label="Member" on.close={on.close()}>
    <div class="stack">
      <hgroup><h2>{person.name}</h2><p>{person.email}</p></hgroup>
      if person.entry is some(entry) {
        <p>
          "Card {entry.card} · {entry.contact.town} · " <PhoneLink phone={entry.contact.phone}/>
        </p>
        <TruckList trucks={entry.trucks}/>
      }
      if person.may_change and person.is_serving_secretary {
        <p class="alert warning">
          "Making {person.name} a member, or suspending them, also withdraws every invitation to be a secretary that hasn't been accepted, whoever sent it. Invitations to ordinary members stay."
        </p>
      }
      <div class="row">
        if person.may_change { <AccountButtons person={person}/> }
        <button class="end" autofocus on.click={on.close()}>"Close"</button>
      </div>
    </div>
  </dialog.Dialog>
}

view AccountButtons(person: Person) {
  if person.role is :secretary {
    <button on.click={await Server.people.set_role(person.id, :member)}>"Make member"</button>
  } else {
    <button
      on.click={
        if await dialog.confirm(
          "Make {person.name} a secretary?",
          secretary_powers,
          accept: "Yes",
        ) {
          await Server.people.set_role(person.id, :secretary)
        }
      }
    >
      "Make secretary"
    </button>
  }
  if person.is_invited {
    <button on.click={await Server.people.withdraw(person.id)}>"Withdraw invitation"</button>
  } else {
    <button on.click={await Server.people.set_disabled(person.id, not person.is_disabled)}>
      if person.is_disabled { "Restore" } else { "Suspend" }
    </button>
  }
}
