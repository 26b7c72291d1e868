// The part of a match's screen that has its warning, and where the secretary writes one.
import calls
import icons { Icon }
import widgets/toasts
import ../../src/matches { Summary }
import ../../src/warnings { Holdup }
import ./warning_card { WarningCard }

type Writing = nothing | replacement | lifting

pub view WarningPanel(summary: Summary, is_secretary: Bool, holdup: Holdup?) {
  live decision = calls.deciding_on(summary)
  var writing = Writing.nothing

  fn finish(notice: Str) {
    @writing = :nothing
    toasts.show(notice, kind: :success)
  }

  <aside class="stack">
    if summary.warning is some(warning) { <WarningCard warning={warning}/> }
    if not is_secretary {
      if summary.warning is none {
        <p class="alert">
          "The secretary can see this match, and may warn all members without your names."
        </p>
      }
    } else if @writing is :lifting {
      <form
        class="card"
        on.submit={
          await Server.warnings.lift(@decision.seen, form)
          finish("The warning has been lifted.")
        }
      >
        <MessageField label="Why it's being lifted" suggestion=""/>
        <footer>
          <button class="primary">"Lift the warning"</button>
          <button type="button" on.click={@writing = :nothing}>"Cancel"</button>
        </footer>
      </form>
    } else if summary.warning is none or @writing is :replacement {
      <form
        class="card"
        on.submit={
          await Server.warnings.publish(@decision.seen, form)
          finish("The warning has been published.")
        }
      >
        <h2>"Warn all members"</h2>
        <MessageField label="Your warning" suggestion={suggestion_for(summary)}/>
        if holdup is some(reason) {
          <p class="alert warning">
            "{holdup_text(reason)}, so a warning can't be published until you list {summary.broker.phone.spaced()} under Brokers."
          </p>
        } else {
          <p class="muted">
            "Members will see this with the broker, the heading and “{summary.owner_count} owners”. The broker goes on the list as {summary.broker.name}, {summary.broker.town}."
          </p>
        }
        <footer>
          <button class="primary"><Icon name={icons.megaphone}/>"Publish"</button>
          if summary.warning is not none {
            <button type="button" on.click={@writing = :nothing}>"Cancel"</button>
          }
        </footer>
      </form>
    } else {
      <div class="row">
        <button on.click={@writing = :replacement}>"Write a new warning"</button>
        if summary.warning?.is_lifted == false {
          <button on.click={@writing = :lifting}>"Lift it"</button>
        }
      </div>
    }
  </aside>
}

table holdup_text(holdup: Holdup) -> Str {
  :owners_disagree    => "The owners disagree about this broker's name or town"
  :named_but_unlisted => "This broker has a proposal or a warning, but is off the list"
}

fn suggestion_for(summary: Summary) -> Text {
  if summary.warning is some(warning) and not warning.is_lifted { return warning.message }
  "Speak to the union office before you take a load from this broker."
}

view MessageField(label: Str, suggestion: Str) {
  <div>
    <label>{label} <textarea name="message" rows="4" value={suggestion} required></textarea></label>
    <small class="muted">
      "Leave out routes, dates and amounts. The broker could tell from them who complained."
    </small>
  </div>
}
