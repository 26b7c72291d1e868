// A letter to a broker. It's outside the site's frame, so that it prints by itself.
import icons { Icon }
import page { Window }
import ../../src/account
import ../../src/letters
import ./layout { Layout }
import ./line_table { LineTable }
import ./parts { day_text, rupees }

view LetterScreen(match_id: Int, id: Text) at "/matches/{match_id}/letters/{id}" in Layout {
  live me = await Server.account.me()
  live letter = await Server.letters.one(match_id, id)

  <title>"Letter"</title>
  <main class="flow paper">
    <nav class="row">
      <a href="/matches/{match_id}">"Back to the match"</a>
      <button class="primary end" on.click={Window.print()}>
        <Icon name={icons.printer}/>
        "Print"
      </button>
    </nav>
    // Every owner is told this, so it doesn't say that there are other lines.
    if not @me.is_secretary {
      <p class="alert">
        "This copy has only the lines for complaints that you can see, and its total is of those. The secretary delivers the whole letter."
      </p>
    }
    <article class="stack letter">
      if @letter.sender is some(sender) {
        <header class="letterhead">
          <strong>{sender.union_name}</strong>
          <address>{sender.address}</address>
        </header>
      }
      <hgroup>
        <h1>"Demand for payment"</h1>
        <p>"{@letter.heading.label} · Issued {day_text(@letter.issued_on)}"</p>
      </hgroup>
      <p>
        "To " <strong>{@letter.broker.name}</strong>
        ", {@letter.broker.town}, {@letter.broker.phone.spaced()}"
      </p>
      <p class="story">{@letter.message}</p>
      <LineTable lines={@letter.lines} label="What's owed"/>
      <p class="total">
        <span>"Pay by {day_text(@letter.pay_by)}"</span>
        <strong>"Total {rupees(@letter.total)}"</strong>
      </p>
      if @letter.sender is some(sender) {
        <footer class="closing">
          <p>
            "To settle this, ring {sender.person} on "
            <span class="phone">{sender.phone.spaced()}</span> "."
          </p>
          <p class="signature">"For {sender.union_name}"</p>
        </footer>
      }
    </article>
  </main>
}
