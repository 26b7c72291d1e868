// A user's own account: their entry on the roll, their trucks and their password.
import editing { Draft }
import widgets/toasts
import ../../share/registration { Registration }
import ../../src/account
import ../../src/profile { Contact }
import ./layout { Shell }
import ./parts { Field }
import ./trucks { TruckList }

view AccountScreen() at "/account" in Shell {
  live me = await Server.account.me()
  live entry = await Server.profile.mine()

  <title>"Your account"</title>
  <header>
    <hgroup>
      <h1>{@me.name}</h1>
      if @entry is some(entry) {
        <p>"Union card {entry.card}"</p>
      } else {
        <p>"You aren't on the roll. " <a href="/complaints">"Apply, if you own a truck."</a></p>
      }
    </hgroup>
  </header>
  <div class="columns cards">
    if @entry is some(entry) {
      <OwnTrucks trucks={entry.trucks}/>
      <ContactForm contact={entry.contact}/>
    }
    <PasswordForm/>
  </div>
}

view OwnTrucks(trucks: [Registration]) {
  <div class="card stack">
    <hgroup><h2>"Your trucks"</h2><p>"However many you have, you're one voice."</p></hgroup>
    <TruckList trucks={trucks}/>
    <form
      on.submit={
        await Server.profile.add_truck(form)
        form.reset()
      }
    >
      <Field label="Another truck" name="truck" placeholder="MH 31 CB 4521" required/>
      <footer><button>"Add truck"</button></footer>
    </form>
  </div>
}

view ContactForm(contact: Contact) {
  var draft = Draft.of(contact)

  <form
    class="card"
    edits={edit @draft}
    key={1}
    on.submit={
      await Server.profile.set_contact(form)
      toasts.show("Your details have been saved.", kind: :success)
    }
  >
    <hgroup>
      <h2>"How to reach you"</h2>
      <p>"For the secretary, and owners in a match with you."</p>
    </hgroup>
    <Field label="Phone" type="tel" value={edit @draft.phone} required/>
    <Field label="Town" value={edit @draft.town} required/>
    <footer><button>"Save"</button></footer>
  </form>
}

view PasswordForm() {
  <form
    class="card"
    on.submit={
      await Server.account.change_password(form)
      form.reset()
      toasts.show("Your password has been changed.", kind: :success)
    }
  >
    <hgroup>
      <h2>"Password"</h2><p>"Keep it to yourself. It opens your sealed complaints."</p>
    </hgroup>
    <Field
      label="Current password"
      name="old_password"
      type="password"
      required
      autocomplete="current-password"
    />
    <Field
      label="New password"
      name="new_password"
      type="password"
      required
      autocomplete="new-password"
    />
    <footer><button>"Change password"</button></footer>
  </form>
}
