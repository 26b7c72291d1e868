// The part of a proposal's card where an owner signs or declines.
import calls
import widgets/dialog
import ../../src/demands { Reply }
import ../../src/proposals { Request }
import ./line_table { LineTable }
import ./parts { rupees }

pub view Answering(broker_name: Str, request: Request, mine: Reply) {
  live decision = calls.deciding_on(request)
  live has_signed = mine.stance is (:standing(_) | :lapsed)
  live has_lines = not request.lines.is_empty()

  if @has_lines {
    <h3>"Your lines, as the broker would see them"</h3>
    <LineTable lines={request.lines.map(it => it.line)} label="Your lines"/>
  }
  if @has_lines or @has_signed {
    <footer class="card-foot">
      <p class="muted">
        if @has_signed and mine.unsigned_count > 0 {
          "Your signature doesn't cover all of these. Sign again if it should."
        } else {
          "Signing agrees to be named to the broker. You can change your answer until it's issued. To other owners, declining looks the same as not answering."
        }
      </p>
      if mine.unsigned_count > 0 {
        <button
          class="primary"
          on.click={
            // The answer is about the lines in the question, even if those change meanwhile.
            (seen, total) = (copy @decision.seen, request.lines.sum(it => it.line.balance))
            if await dialog.confirm(
              "Sign this demand to {broker_name}, for your {rupees(total)}?",
              detail: "The letter will give the broker your name and your lines.",
              accept: "Sign it",
            ) {
              await Server.proposals.sign(seen)
            }
          }
        >
          {if @has_signed { "Sign again" } else { "Sign" }}
        </button>
      }
      if mine.stance is not :declined {
        <button on.click={await Server.proposals.decline(request.match_id, request.proposal_id)}>
          "Decline"
        </button>
      }
    </footer>
  }
}
