// The form for a new complaint.
import icons { Icon }
import router
import widgets/combobox
import widgets/toasts
import ../../share/calendar { day_in_india }
import ../../share/headings { Heading }
import ../../share/registration { Registration }
import ../../src/brokers { Broker }
import ../../src/complaints
import ../../src/profile
import ./broker_search { BrokerSearch }
import ./how_it_works { HowItWorks }
import ./layout { Shell }
import ./parts { Field }

view FilingScreen() at "/complaints/new" in Shell {
  live listed = await Server.brokers.list()
  live entry = await Server.profile.mine()
  live trucks = @entry?.trucks else []

  <title>"New complaint"</title>
  <header>
    <hgroup>
      <h1>"New complaint"</h1>
      <p>
        "It stays sealed, even from the secretary, until two other owners report the same thing."
      </p>
      <p>"It counts for six months from the day you file it."</p>
    </hgroup>
  </header>
  if @trucks.is_empty() {
    <p class="empty">
      "A complaint is about one of your trucks. "
      <a href="/account">"Add a truck first."</a>
    </p>
  } else {
    <div class="with-aside">
      <ComplaintForm listed={@listed} trucks={@trucks}/>
      <aside class="card stack wide-only"><h2>"How it works"</h2><HowItWorks/></aside>
    </div>
  }
}

view ComplaintForm(listed: [Broker], trucks: [Registration]) {
  // A phone is often shared, so nothing that's entered here is kept on it. data-never-store stops
  // the page from keeping it, and autocomplete="off" stops the browser.
  // allow(unchecked-edit): This only adds a complaint.
  <form
    class="complaint-form"
    data-never-store=""
    autocomplete="off"
    on.submit={
      match_id = await Server.complaints.file(form)
      show_outcome(match_id)
    }
  >
    <BrokerFields listed={listed}/>
    <HeadingChoice/>
    <DetailFields trucks={trucks}/>
    <p class="alert warning">
      "This is opened as soon as two other owners have reported the same, which may be at once. Nobody checks the other two first. They and the secretary then see it with your name and phone, and you can't take it back."
    </p>
    <p class="muted">
      "Once a match has formed, any owner who joins it waits for the secretary before they and the others see each other. That goes for you too."
    </p>
    <footer>
      <button class="primary"><Icon name={icons.lock}/>"Seal and file"</button>
      <button type="button" on.click={router.push("/complaints")}>"Cancel"</button>
    </footer>
  </form>
}

fn show_outcome(match_id: Int?) {
  if match_id is some(id) {
    toasts.show("You aren't alone. Other owners have made the same complaint.", duration: 10s)
    router.push("/matches/{id}")
  } else {
    toasts.show("Your complaint is sealed.", kind: :success)
    router.push("/complaints")
  }
}

// The search runs in the page, so the server isn't told whom an owner is thinking of.
view BrokerFields(listed: [Broker]) {
  var is_unlisted = listed.is_empty()
  var typed = ""
  live options = found_among(listed, @typed).map(as_option)

  <div class="card stack">
    <h2>"1. Which broker?"</h2>
    <input type="hidden" name="broker" value={if @is_unlisted { "unlisted" } else { "listed" }}/>
    if @is_unlisted {
      <div class="field-row">
        <Field label="Broker's name" name="broker.unlisted.name" required autocomplete="off"/>
        <Field label="Broker's town" name="broker.unlisted.town" required autocomplete="off"/>
        <Field
          label="Broker's phone"
          name="broker.unlisted.phone"
          type="tel"
          required
          autocomplete="off"
        />
      </div>
      <small class="muted">
        "Complaints are matched by this number, so give the one you call for loads. Naming a broker here doesn't add them to the list."
      </small>
    } else {
      <combobox.SearchableSelect
        aria-label="Broker"
        name="broker.listed"
        placeholder="Type a name, a town or a number"
        options={@options[..min(@options.size, 50)]}
        on.search={@typed = value}
        required
      />
    }
    if not listed.is_empty() {
      <label class="check">
        <input type="checkbox" checked={edit @is_unlisted}/>
        "The broker isn't on the union's list"
      </label>
    }
  </div>
}

// Only the first few are offered, so the closest come first.
fn found_among(listed: [Broker], typed: Str) -> List<Broker> {
  search = BrokerSearch(typed)
  listed.filter(it => search.finds(it)).sorted_by(it => not search.finds_in_order(it))
}

fn as_option(broker: Broker) -> combobox.Option {
  combobox.Option {
    value: broker.phone.digits,
    label: "{broker.name}, {broker.town}, {broker.phone}",
  }
}

view HeadingChoice() {
  <div class="card stack">
    <h2 id="heading-question">"2. What went wrong?"</h2>
    <fieldset name="heading" class="choices" aria-labelledby="heading-question">
      for heading in Heading.all {
        <label>
          <input
            type="radio"
            name="heading"
            value={heading.name}
            aria-label={heading.label}
            required
          />
          <span><strong>{heading.label}</strong><small>{heading.hint}</small></span>
        </label>
      }
    </fieldset>
  </div>
}

view DetailFields(trucks: [Registration]) {
  var today = day_in_india(Clock.now())

  <div class="card stack">
    <h2>"3. Which load?"</h2>
    <div class="field-row">
      <Field
        label="When it happened"
        hint="Any day in the last six months."
        name="happened_on"
        type="date"
        max="{@today}"
        required
      />
      <label>
        "Truck"
        <select name="truck">
          for truck in trucks key truck.plate { <option value={truck.plate}>{truck.plate}</option> }
        </select>
      </label>
    </div>
    <div class="field-row">
      <Field label="Route" name="route" placeholder="Nagpur to Pune" required autocomplete="off"/>
      <Field label="Rupees owed, if any" name="amount" inputmode="numeric" autocomplete="off"/>
    </div>
    <label>
      "What happened"
      <textarea
        name="story"
        rows="4"
        placeholder="In any language. Give the LR number if you have it."
        required
      ></textarea>
    </label>
  </div>
}
