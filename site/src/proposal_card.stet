// A proposed demand, with its terms and the answers so far.
import ../../src/demands { Proposed, Reply }
import ./answering { Answering }
import ./issuing { Issuing }
import ./parts { day_text, rupees }

pub view ProposalCard(proposed: Proposed, is_secretary: Bool) {
  <article class="card stack proposal">
    <header class="card-top">
      <hgroup>
        <h2>"Proposed demand"</h2>
        <p>
          "To {proposed.broker.name}, {proposed.broker.town} · Pay by {day_text(proposed.pay_by)}"
        </p>
      </hgroup>
      <span class="badge primary">
        "{proposed.tally.signature_count.with_noun("signature", "signatures")}, for {rupees(proposed.tally.total)}"
      </span>
    </header>
    <p class="story">{proposed.message}</p>
    if proposed.is_too_late {
      <p class="alert warning">"The day to pay by has passed, so this can't be issued."</p>
    }
    <ul class="replies">
      for i, reply in proposed.replies key i {
        <li>
          <strong>
            {if reply.is_me { "You" } else { reply.name }}
          </strong>
          <span>{reply_text(reply)}</span>
        </li>
      }
    </ul>
    if proposed.request is some(request)
        and proposed.replies.first_where(it => it.is_me) is some(mine) {
      <Answering broker_name={proposed.broker.name} request={request} mine={mine}/>
    }
    if is_secretary {
      <Issuing
        tally={proposed.tally}
        is_too_late={proposed.is_too_late}
        phone_holders={proposed.phone_holders}
      />
    }
  </article>
}

fn reply_text(reply: Reply) -> Text {
  left_out = if reply.unsigned_count == 0 {
    ""
  } else {
    " It leaves out {reply.unsigned_count.with_noun("complaint", "complaints")}."
  }

  match reply.stance {
    :unanswered => if reply.unsigned_count == 0 {
      "No balance to sign for."
    } else {
      "No answer yet."
    }
    :declined => "Declined."
    :standing(total) => "Signed for {rupees(total)}.{left_out}"
    :lapsed => "Signed, but the signature doesn't stand now.{left_out}"
  }
}
