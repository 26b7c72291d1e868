// The payments on a matched complaint, and the dialog in which its owner records one.
import widgets/dialog
import ../../share/calendar { day_in_india }
import ../../src/complaints { OwnComplaint }
import ../../src/payments { Payment }
import ./parts { Field, day_text, rupees }

// Its owner's own screen gives the complaint's number, and can then remove a payment.
pub view PaymentList(payments: [Payment], balance: Int, complaint_number: Int? = none) {
  if not payments.is_empty() {
    <ul class="payments">
      for payment in payments {
        <li>
          <span>"{rupees(payment.amount)} received {day_text(payment.received_on)}"</span>
          if complaint_number is some(number) {
            <RemoveButton complaint_number={number} payment={payment}/>
          }
        </li>
      }
      <li><strong>"Balance {rupees(balance)}"</strong></li>
    </ul>
  }
}

view RemoveButton(complaint_number: Int, payment: Payment) {
  live title = "the payment of {rupees(payment.amount)} on {day_text(payment.received_on)}"

  <button
    class="ghost small"
    aria-label="Remove {@title}"
    on.click={
      if await dialog.confirm("Remove {@title}?", accept: "Remove it", is_destructive: true) {
        await Server.payments.remove(complaint_number, payment.number)
      }
    }
  >
    "Remove"
  </button>
}

pub view NewPayment(complaint: OwnComplaint, on.close) {
  var today = day_in_india(Clock.now())

  <dialog.Dialog aria-label="New payment" on.close={on.close()}>
    <h2>"A payment from {complaint.broker.name}"</h2>
    <p class="muted">"Everyone who can see this complaint will see the payment."</p>
    // allow(unchecked-edit): This only adds a payment, and suggests today's date.
    <form
      data-never-store=""
      autocomplete="off"
      on.submit={
        await Server.payments.record(complaint.number, form)
        await on.close()
      }
    >
      <div class="field-row">
        <Field
          label="Rupees received"
          name="amount"
          inputmode="numeric"
          required
          autocomplete="off"
        />
        <Field label="Day received" name="received_on" type="date" value="{@today}" required/>
      </div>
      <footer>
        <button class="primary">"Record it"</button>
        <button type="button" on.click={on.close()}>"Cancel"</button>
      </footer>
    </form>
  </dialog.Dialog>
}
