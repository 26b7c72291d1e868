// The dialogs in which the secretary adds a broker to the list, or corrects one.
import calls
import editing { Draft }
import widgets/dialog
import ../../src/brokers { Broker }
import ./parts { Field }

pub view NewBroker(on.close) {
  <dialog.Dialog aria-label="New broker" on.close={on.close()}>
    <h2>"New broker"</h2>
    <form
      on.submit={
        await Server.brokers.add(form)
        await on.close()
      }
    >
      <Field label="Name" name="name" required autocomplete="off"/>
      <Field label="Town" name="town" required autocomplete="off"/>
      <Field
        label="Phone number"
        hint="Complaints are matched by this, so give the number that owners call for loads."
        name="phone"
        type="tel"
        required
        autocomplete="off"
      />
      <footer>
        <button class="primary">"Add to the list"</button>
        <button type="button" on.click={on.close()}>"Cancel"</button>
      </footer>
    </form>
  </dialog.Dialog>
}

pub view BrokerEditor(broker: Broker, on.close) {
  live decision = calls.deciding_on(broker)
  var draft = Draft.of(broker)

  <dialog.Dialog aria-label="Edit broker" on.close={on.close()}>
    <h2>"The broker on {broker.phone.spaced()}"</h2>
    <form
      edits={edit @draft}
      key={broker.phone.digits}
      on.submit={
        await Server.brokers.correct(broker.phone, form)
        await on.close()
      }
    >
      <Field label="Name" value={edit @draft.name} required/>
      <Field label="Town" value={edit @draft.town} required/>
      <footer>
        <button class="primary">"Save"</button>
        <button type="button" on.click={on.close()}>"Cancel"</button>
        <button
          type="button"
          class="ghost danger end"
          on.click={
            await Server.brokers.remove(@decision.seen)
            await on.close()
          }
        >
          "Remove from the list"
        </button>
      </footer>
    </form>
  </dialog.Dialog>
}
