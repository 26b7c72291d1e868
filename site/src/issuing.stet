// The part of a proposal's card where the secretary issues or cancels it.
import calls
import widgets/dialog
import widgets/toasts
import ../../src/demands { PhoneHolder }
import ../../src/letters
import ../../src/proposals { Tally }
import ./parts { rupees }

pub view Issuing(tally: Tally, is_too_late: Bool, phone_holders: [PhoneHolder]) {
  <footer class="card-foot">
    <p class="muted">
      "It takes three owners' signatures. One stands while its owner isn't suspended and has a balance that it covers."
    </p>
    <button
      class="primary"
      disabled={is_too_late}
      on.click={
        // allow(unchecked-edit): Signatures arrive as they watch, so the question gives the tally.
        seen = calls.Seen.of(tally)
        notices = "{sender_notice(tally)}{phone_holders.map(phone_notice).join("")}"
        if await dialog.confirm(
          "Issue this demand for {rupees(tally.total)}, with {tally.signature_count.with_noun("signature", "signatures")}?",
          detail: "The letter names the owners whose signatures stand, and can never be changed.{notices}",
          accept: "Issue it",
        ) {
          await Server.letters.issue(seen)
          toasts.show("The letter is ready for you to print and deliver.", kind: :success)
        }
      }
    >
      "Issue the demand"
    </button>
    <button
      on.click={
        id = copy tally.proposal_id
        if await dialog.confirm(
          "Cancel this proposal?",
          detail: "The owners' answers are dropped.",
          accept: "Yes, cancel it",
          is_destructive: true,
        ) {
          await Server.proposals.cancel(tally.match_id, id)
        }
      }
    >
      "Cancel the proposal"
    </button>
  </footer>
}

fn sender_notice(tally: Tally) -> Str {
  if tally.has_sender { return "" }
  " It will have no sender, since there's no letterhead. You can fill that in under Matches first."
}

fn phone_notice(holder: PhoneHolder) -> Text {
  " {holder.phone.spaced()}, on the letterhead, is {holder.name}'s number, and they'll have no line in this letter."
}
