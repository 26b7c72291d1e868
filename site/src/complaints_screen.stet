// An owner's own complaints.
import calls
import icons { Icon }
import widgets/dialog
import ../../src/complaints { OwnComplaint }
import ./complaint_editor { ComplaintEditor }
import ./layout { Shell }
import ./parts { DetailsText, day_text }
import ./payment_parts { NewPayment, PaymentList }

view ComplaintsScreen() at "/complaints" in Shell {
  live mine = await Server.complaints.mine()

  <title>"My complaints"</title>
  <header>
    <hgroup>
      <h1>"My complaints"</h1>
      <p>"Nobody else can see a sealed complaint, or tell that it exists."</p>
      <p>"Each counts for six months from the day you filed it."</p>
    </hgroup>
    <a class="button primary" href="/complaints/new"><Icon name={icons.plus}/>"New complaint"</a>
  </header>
  if @mine.is_empty() {
    <p class="empty">"You haven't filed any. When a broker wrongs you, write it down here."</p>
  }
  <div class="tiles">
    for complaint in @mine { <ComplaintCard complaint={complaint}/> }
  </div>
}

view ComplaintCard(complaint: OwnComplaint) {
  <article
    class="card stack complaint"
    class.sealed={complaint.status is :sealed}
    class.matched={complaint.status is :matched(_)}
  >
    <header class="card-top">
      <hgroup>
        <h2>{complaint.broker.name}</h2>
        <p>"{complaint.heading.label} · {complaint.broker.town}"</p>
      </hgroup>
      match complaint.status {
        :sealed => <span class="badge primary"><Icon name={icons.lock}/>"Sealed"</span>
        :lapsed => <span class="badge"><Icon name={icons.lock}/>"Lapsed"</span>
        :matched(_) => <span class="badge warning"><Icon name={icons.lock_open}/>"Matched"</span>
      }
    </header>
    <DetailsText details={complaint.details} settled_on={complaint.settled_on}/>
    if complaint.status is :matched(match_id) {
      <PaymentList
        payments={complaint.payments}
        balance={complaint.balance}
        complaint_number={complaint.number}
      />
      <MatchedFooter complaint={complaint} match_id={match_id}/>
    } else {
      <SealedFooter complaint={complaint}/>
    }
  </article>
}

view MatchedFooter(complaint: OwnComplaint, match_id: Int) {
  live is_settled = Server.complaints.set_settled.pending_for(complaint.number)?.is_settled
    else (complaint.settled_on is not none)
  var is_recording = false

  <footer class="card-foot">
    <label>
      <input
        type="checkbox"
        checked={@is_settled}
        on.change={Server.complaints.set_settled(complaint.number, checked)}
      />
      "The broker has settled this"
    </label>
    <div class="row end">
      if complaint.details.amount is not none {
        <button
          class="small"
          aria-label="Record a payment on complaint {complaint.number}"
          on.click={@is_recording = true}
        >
          "Record a payment"
        </button>
      }
      <a class="button small" href="/matches/{match_id}">"See the match"</a>
    </div>
  </footer>
  if @is_recording {
    <NewPayment complaint={complaint} on.close={@is_recording = false}/>
  }
}

view SealedFooter(complaint: OwnComplaint) {
  live decision = calls.deciding_on(complaint.details)
  live title = "complaint {complaint.number}, about {complaint.broker.name}"
  var is_editing = false

  <footer class="card-foot">
    <p class="muted">
      if complaint.status is :lapsed {
        "It stopped counting after {day_text(complaint.last_day)}, and stays sealed."
      } else {
        "It counts toward a match through {day_text(complaint.last_day)}."
      }
    </p>
    if complaint.status is :sealed {
      <button class="small" aria-label="Change {@title}" on.click={@is_editing = true}>
        "Change"
      </button>
    }
    <button
      class="small"
      aria-label="Withdraw {@title}"
      on.click={
        is_sure = await dialog.confirm(
          "Withdraw your complaint about {complaint.broker.name}?",
          detail: "Nobody will see it, and it won't count toward a match.",
          accept: "Withdraw it",
          is_destructive: true,
        )
        if is_sure {
          await Server.complaints.withdraw(complaint.number, @decision.seen)
        }
      }
    >
      "Withdraw"
    </button>
  </footer>
  if @is_editing {
    <ComplaintEditor complaint={complaint} on.close={@is_editing = false}/>
  }
}
