// The dialog in which an owner changes a sealed complaint.
import editing { Draft }
import widgets/dialog
import ../../src/complaints { OwnComplaint }
import ./parts { Field, day_text }

pub view ComplaintEditor(complaint: OwnComplaint, on.close) {
  var draft = Draft.of(complaint.details)

  <dialog.AlertDialog aria-label="Change your complaint" on.close={on.close()}>
    <h2>"{complaint.heading.label}: {complaint.broker.name}"</h2>
    <p class="muted">
      "Its six months run from filing, so it counts through {day_text(complaint.last_day)} whatever you change."
    </p>
    <form
      data-never-store=""
      autocomplete="off"
      edits={edit @draft}
      key={complaint.number}
      on.submit={
        await Server.complaints.amend(complaint.number, form)
        await on.close()
      }
    >
      <div class="field-row">
        <Field label="When it happened" type="date" value={edit @draft.happened_on} required/>
        <Field label="Truck" value={edit @draft.truck} required/>
      </div>
      <div class="field-row">
        <Field label="Route" value={edit @draft.route} required/>
        <Field label="Rupees owed, if any" inputmode="numeric" value={edit @draft.amount}/>
      </div>
      <label>
        "What happened" <textarea rows="4" value={edit @draft.story} required></textarea>
      </label>
      <footer>
        <button class="primary">"Save"</button>
        <button type="button" on.click={on.close()}>"Cancel"</button>
      </footer>
    </form>
  </dialog.AlertDialog>
}
