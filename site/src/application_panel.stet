// What someone sees in place of a screen that's only for owners, until they're on the roll.
import icons { Icon }
import ../../src/roll { Application }
import ./parts { Field, Plate }

pub view ApplicationPanel() {
  live progress = Server.roll.my_application()

  <title>"Join the roll"</title>
  <header><h1>"Join the union's roll"</h1></header>
  match @progress {
    some(:not_sent(name)) => {
      <p>
        "The secretary checks these against the union's register. Each owner gets one account, and can add more trucks to it later."
      </p>
      <ApplicationForm name={name} earlier={none}/>
    }
    some(:waiting(sent)) => <Sent application={sent}/>
    some(:declined(sent, reason)) => {
      <p class="alert warning">"The secretary sent this back: {reason}"</p>
      <ApplicationForm name={sent.name} earlier={sent}/>
    }
    some(:enrolled) | none => {}
  }
}

view Sent(application: Application) {
  <div class="card stack">
    <h2 class="row"><Icon name={icons.hourglass}/>"Waiting for the secretary"</h2>
    <p>"{application.name}, card {application.card}, " <Plate truck={application.truck}/></p>
    <p class="muted">"This page opens by itself once you're on the roll."</p>
  </div>
}

view ApplicationForm(name: Str, earlier: Application?) {
  // allow(unchecked-edit): Only the applicant writes these fields, and each sending is whole.
  <form class="card" on.submit={await Server.roll.apply(form)}>
    <Field label="Name on your union card" name="name" value={name} required autocomplete="name"/>
    <Field label="Card number" name="card" value={earlier?.card} inputmode="numeric" required/>
    <Field
      label="Your phone"
      hint="Only the secretary sees it, and owners who are in a match with you."
      name="contact.phone"
      value={earlier?.contact.phone.digits}
      type="tel"
      required
      autocomplete="tel"
    />
    <Field label="Your town" name="contact.town" value={earlier?.contact.town} required/>
    <Field
      label="One of your trucks"
      name="truck"
      value={earlier?.truck.plate}
      placeholder="MH 31 CB 4521"
      required
    />
    <button class="primary">"Send to the secretary"</button>
  </form>
}
