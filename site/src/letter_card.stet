// A letter that has been issued, beside what's still owed on it.
import ../../src/letters { Issued, LetterState }
import ./parts { day_text, rupees }

pub view LetterCard(match_id: Int, letter: Issued) {
  <article class="card stack issued">
    <header class="card-top">
      <hgroup>
        <h2>"Letter of {day_text(letter.issued_on)}"</h2>
        <p>"For {rupees(letter.total)} · Pay by {day_text(letter.pay_by)}"</p>
      </hgroup>
      <StateBadge state={letter.state}/>
    </header>
    <footer class="card-foot">
      <p><strong>"{rupees(letter.owed)} still owed"</strong></p>
      <a class="button small" href="/matches/{match_id}/letters/{letter.id}">"Read the letter"</a>
    </footer>
  </article>
}

pub view StateBadge(state: LetterState) {
  match state {
    :open => <span class="badge primary">"Open"</span>
    :overdue => <span class="badge danger">"Overdue"</span>
    :paid => <span class="badge success">"Paid"</span>
  }
}
