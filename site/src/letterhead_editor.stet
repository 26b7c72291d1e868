// The button and the dialog with which a secretary fills in, corrects or clears the letterhead.
import calls
import editing { Draft }
import widgets/dialog
import widgets/toasts
import ../../src/letterhead { Letterhead }
import ./parts { Field }

// Only a secretary may draw this.
pub view LetterheadButton() {
  live loaded = Server.letterhead.current()
  var is_editing = false

  <button on.click={@is_editing = true}>"Letterhead"</button>
  if @is_editing and @loaded is some(saved) {
    <LetterheadEditor saved={saved} on.close={@is_editing = false}/>
  }
}

view LetterheadEditor(saved: Letterhead?, on.close) {
  // A form that's empty is then refused like any other, with a message that names each field.
  var draft = Draft.of(saved).preset((edit new) => new.switch(true))

  <dialog.Dialog aria-label="The union's letterhead" on.close={on.close()}>
    <h2>"The union's letterhead"</h2>
    <p class="muted">
      "This goes on the letters that are issued from now on. Earlier letters stay as they are."
    </p>
    <form
      edits={edit @draft}
      key={1}
      on.submit={
        await Server.letterhead.save(form)
        toasts.show("The letterhead has been saved.", kind: :success)
        await on.close()
      }
    >
      <Field label="Union's name" value={edit @draft.union_name} required autocomplete="off"/>
      <div>
        <label>"Address" <textarea rows="3" value={edit @draft.address} required></textarea></label>
      </div>
      <Field label="Person to ring" value={edit @draft.person} required autocomplete="off"/>
      <Field
        label="Their phone"
        type="tel"
        value={edit @draft.phone}
        form-problem={if @draft.phone.text().is_blank() { "Enter their phone number." }}
        required
        autocomplete="off"
      />
      <footer>
        <button class="primary">"Save"</button>
        <button type="button" on.click={on.close()}>"Cancel"</button>
        if saved is some(shown) { <ClearButton saved={shown} on.cleared={on.close()}/> }
      </footer>
    </form>
  </dialog.Dialog>
}

view ClearButton(saved: Letterhead, on.cleared) {
  live decision = calls.deciding_on(saved)

  <button
    type="button"
    class="ghost danger end"
    on.click={
      await Server.letterhead.clear(@decision.seen)
      toasts.show("The letterhead has been cleared.", kind: :success)
      await on.cleared()
    }
  >
    "Clear the letterhead"
  </button>
}
