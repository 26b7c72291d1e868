// A proposed demand, which the owners answer and the secretary issues or cancels.
import calls
import widgets/dialog
import widgets/toasts
import ../../src/demands { PhoneHolder, Proposed, Reply }
import ../../src/letters
import ../../src/proposals { Request, Tally }
import ./layout { Field }
import ./line_table { LineTable }
import ./parts { day_text, rupees }

pub view NewProposal(match_id: Int, on.close) {
  <dialog.Dialog aria-label="New demand" on.close={on.close()}>
    <h2>"Propose a demand"</h2>
    <p class="muted">
      "Each owner signs or declines. Once three have signed, you can issue a letter that names just those who did. A proposal can be cancelled, but not edited."
    </p>
    <form
      on.submit={
        await Server.proposals.propose(match_id, form)
        await on.close()
      }
    >
      <div>
        <label>
          "Message to the broker" <textarea name="message" rows="4" required></textarea>
        </label>
        <small class="muted">"Leave out the owners' names, phones and trucks."</small>
      </div>
      <Field label="Pay by" hint="From 1 to 60 days ahead." name="pay_by" type="date" required/>
      <footer>
        <button class="primary">"Propose it"</button>
        <button type="button" on.click={on.close()}>"Cancel"</button>
      </footer>
    </form>
  </dialog.Dialog>
}

pub view ProposalCard(proposed: Proposed, is_secretary: Bool) {
  <article class="card stack proposal">
    <header class="card-top">
      <hgroup>
        <h2>"Proposed demand"</h2>
        <p>
          "To {proposed.broker.name}, {proposed.broker.town} · Pay by {day_text(proposed.pay_by)}"
        </p>
      </hgroup>
      <span class="badge primary">
        "{proposed.tally.signature_count.with_noun("signature", "signatures")}, for {rupees(proposed.tally.total)}"
      </span>
    </header>
    <p class="story">{proposed.message}</p>
    if proposed.is_too_late {
      <p class="alert warning">"The day to pay by has passed, so this can't be issued."</p>
    }
    <ul class="replies">
      for i, reply in proposed.replies key i {
        <li>
          <strong>
            {if reply.is_me { "You" } else { reply.name }}
          </strong>
          <span>{reply_text(reply)}</span>
        </li>
      }
    </ul>
    if proposed.request is some(request)
        and proposed.replies.first_where(it => it.is_me) is some(mine) {
      <Answering broker_name={proposed.broker.name} request={request} mine={mine}/>
    }
    if is_secretary {
      <Issuing
        tally={proposed.tally}
        is_too_late={proposed.is_too_late}
        phone_holders={proposed.phone_holders}
      />
    }
  </article>
}

fn reply_text(reply: Reply) -> Text {
  left_out = if reply.unsigned_count == 0 {
    ""
  } else {
    " It leaves out {reply.unsigned_count.with_noun("complaint", "complaints")}."
  }

  match reply.stance {
    :unanswered => if reply.unsigned_count == 0 {
      "No balance to sign for."
    } else {
      "No answer yet."
    }
    :declined => "Declined."
    :standing(total) => "Signed for {rupees(total)}.{left_out}"
    :lapsed => "Signed, but the signature doesn't stand now.{left_out}"
  }
}

view Answering(broker_name: Str, request: Request, mine: Reply) {
  live decision = calls.deciding_on(request)
  live has_signed = mine.stance is (:standing(_) | :lapsed)
  live has_lines = not request.lines.is_empty()

  if @has_lines {
    <h3>"Your lines, as the broker would see them"</h3>
    <LineTable lines={request.lines.map(it => it.line)} label="Your lines"/>
  }
  if @has_lines or @has_signed {
    <footer class="card-foot">
      <p class="muted">
        if @has_signed and mine.unsigned_count > 0 {
          "Your signature doesn't cover all of these. Sign again if it should."
        } else {
          "Signing agrees to be named to the broker. You can change your answer until it's issued. To other owners, declining looks the same as not answering."
        }
      </p>
      if mine.unsigned_count > 0 {
        <button
          class="primary"
          on.click={
            // The answer is about the lines in the question, even if those change meanwhile.
            (seen, total) = (copy @decision.seen, request.lines.sum(it => it.line.balance))
            if await dialog.confirm(
              "Sign this demand to {broker_name}, for your {rupees(total)}?",
              detail: "The letter will give the broker your name and your lines.",
              accept: "Sign it",
            ) {
              await Server.proposals.sign(seen)
            }
          }
        >
          {if @has_signed { "Sign again" } else { "Sign" }}
        </button>
      }
      if mine.stance is not :declined {
        <button on.click={await Server.proposals.decline(request.match_id, request.proposal_id)}>
          "Decline"
        </button>
      }
    </footer>
  }
}

fn sender_notice(tally: Tally) -> Str {
  if tally.has_sender { return "" }
  " It will have no sender, since there's no letterhead. You can fill that in under Matches first."
}

fn phone_notice(holder: PhoneHolder) -> Text {
  " {holder.phone.spaced()}, on the letterhead, is {holder.name}'s number, and they'll have no line in this letter."
}

view Issuing(tally: Tally, is_too_late: Bool, phone_holders: [PhoneHolder]) {
  <footer class="card-foot">
    <p class="muted">
      "It takes three owners' signatures. One stands while its owner isn't suspended and has a balance that it covers."
    </p>
    <button
      class="primary"
      disabled={is_too_late}
      on.click={
        // allow(unchecked-edit): Signatures arrive as they watch, so the question gives the tally.
        seen = calls.Seen.of(tally)
        notices = "{sender_notice(tally)}{phone_holders.map(phone_notice).join("")}"
        if await dialog.confirm(
          "Issue this demand for {rupees(tally.total)}, with {tally.signature_count.with_noun("signature", "signatures")}?",
          detail: "The letter names the owners whose signatures stand, and can never be changed.{notices}",
          accept: "Issue it",
        ) {
          await Server.letters.issue(seen)
          toasts.show("The letter is ready for you to print and deliver.", kind: :success)
        }
      }
    >
      "Issue the demand"
    </button>
    <button
      on.click={
        id = copy tally.proposal_id
        if await dialog.confirm(
          "Cancel this proposal?",
          detail: "The owners' answers are dropped.",
          accept: "Yes, cancel it",
          is_destructive: true,
        ) {
          await Server.proposals.cancel(tally.match_id, id)
        }
      }
    >
      "Cancel the proposal"
    </button>
  </footer>
}
