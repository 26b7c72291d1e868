// The first screen, which has the warnings that have been published to all members.
import icons { Icon }
import ../../src/account
import ../../src/demands
import ../../src/matches
import ../../src/warnings
import ./broker_search { BrokerSearch }
import ./how_it_works { HowItWorks }
import ./layout { Shell }
import ./reminders { ApplicationReminder, DemandReminder, MatchReminder }
import ./warning_card { WarningCard }

view WarningsScreen(edit search: Text = "") at "/" in Shell {
  live me = await Server.account.me()
  live board = await Server.warnings.board()
  live summaries = await Server.matches.list()
  live overview = await Server.demands.overview()
  live wanted = BrokerSearch(@search)
  live found = @board.filter(warning => @wanted.finds(warning.broker))
  live standing = @found.filter(warning => not warning.is_lifted)
  live lifted = @found.filter(warning => warning.is_lifted)

  <title>"Warnings"</title>
  <header>
    <hgroup>
      <h1>"Warnings"</h1>
      <p>"At least three owners stand behind each of these."</p>
    </hgroup>
    if @me.is_owner {
      <a class="button primary" href="/complaints/new"><Icon name={icons.plus}/>"New complaint"</a>
    }
  </header>
  <div class="with-aside">
    <div class="stack">
      <DemandReminder overview={@overview}/>
      <MatchReminder summaries={@summaries} is_secretary={@me.is_secretary}/>
      if @me.is_secretary { <ApplicationReminder/> }
      <input
        type="search"
        aria-label="Check a broker"
        placeholder="Check a broker by name, town or number"
        value={edit @search}
      />
      if @standing.is_empty() {
        <p class="empty">
          if @search.is_blank() {
            "No warnings stand at the moment."
          } else {
            "No warning stands against a broker like that. Try their phone number too, since a name can be spelled in many ways. Sealed complaints never show here."
          }
        </p>
      }
      for i, warning in @standing key i { <WarningCard warning={warning}/> }
      if not @lifted.is_empty() { <h2 class="muted">"Lifted"</h2> }
      for i, warning in @lifted key i { <WarningCard warning={warning}/> }
    </div>
    <aside class="card stack"><h2>"How it works"</h2><HowItWorks/></aside>
  </div>
}
