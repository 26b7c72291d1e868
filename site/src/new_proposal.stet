// The dialog in which the secretary proposes a demand.
import widgets/dialog
import ../../src/proposals
import ./parts { Field }

pub view NewProposal(match_id: Int, on.close) {
  <dialog.Dialog aria-label="New demand" on.close={on.close()}>
    <h2>"Propose a demand"</h2>
    <p class="muted">
      "Each owner signs or declines. Once three have signed, you can issue a letter that names just those who did. A proposal can be cancelled, but not edited."
    </p>
    <form
      on.submit={
        await Server.proposals.propose(match_id, form)
        await on.close()
      }
    >
      <div>
        <label>
          "Message to the broker" <textarea name="message" rows="4" required></textarea>
        </label>
        <small class="muted">"Leave out the owners' names, phones and trucks."</small>
      </div>
      <Field label="Pay by" hint="From 1 to 60 days ahead." name="pay_by" type="date" required/>
      <footer>
        <button class="primary">"Propose it"</button>
        <button type="button" on.click={on.close()}>"Cancel"</button>
      </footer>
    </form>
  </dialog.Dialog>
}
