// The applications that are waiting for the secretary.
import calls
import widgets/dialog
import widgets/toasts
import ../../src/roll { Waiting }
import ./parts { Field, PhoneLink, Plate }

pub view Applications(waiting: [Waiting]) {
  if not waiting.is_empty() {
    <section class="card stack">
      <hgroup>
        <h2>"Waiting to be enrolled"</h2>
        <p>
          "Check each card against the register. An owner with two accounts would have two voices."
        </p>
      </hgroup>
      <ul class="list applications">
        for one in waiting key one.submitted.id { <ApplicationRow waiting={one}/> }
      </ul>
    </section>
  }
}

view ApplicationRow(waiting: Waiting) {
  live application = waiting.submitted.application
  live decision = calls.deciding_on(waiting.submitted)
  var is_declining = false

  <li>
    <div>
      <strong>{@application.name}</strong>
      <small>
        "Card {@application.card} · {@application.contact.town} · "
        <PhoneLink phone={@application.contact.phone}/>
      </small>
      if waiting.clash is some(clash) { <small class="danger">{clash}</small> }
    </div>
    <Plate truck={@application.truck}/>
    <button aria-label="Send back {@application.name}" on.click={@is_declining = true}>
      "Send back"
    </button>
    <button
      aria-label="Enrol {@application.name}"
      class="primary"
      disabled={waiting.clash is not none}
      on.click={
        // The answer is about the application in the question, even if that changes meanwhile.
        (seen, name) = (copy @decision.seen, copy @application.name)
        if await dialog.confirm(
          "Enrol {name}, with card {@application.card}?",
          detail: "Check the card against the register. An owner can be suspended, but never taken off the roll.",
          accept: "Enrol them",
        ) {
          await Server.roll.enrol(seen)
          toasts.show("{name} is on the roll.", kind: :success)
        }
      }
    >
      "Enrol"
    </button>
    if @is_declining {
      <dialog.Dialog aria-label="Send back" on.close={@is_declining = false}>
        <h2>"Send back {@application.name}'s application"</h2>
        <form on.submit={await Server.roll.decline(@decision.seen, form)}>
          <Field label="What should they put right?" name="reason" required autocomplete="off"/>
          <footer>
            <button class="primary">"Send it back"</button>
            <button type="button" on.click={@is_declining = false}>"Cancel"</button>
          </footer>
        </form>
      </dialog.Dialog>
    }
  </li>
}
