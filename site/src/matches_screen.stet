// The matches that an owner is in, or all of them for the secretary.
import ../../src/account
import ../../src/demands { Stage }
import ../../src/matches { Summary }
import ./layout { Shell }
import ./letter_card { StateBadge }
import ./letterhead_editor { LetterheadButton }
import ./parts { day_text, rupees }

view MatchesScreen() at "/matches" in Shell {
  live me = await Server.account.me()
  live summaries = await Server.matches.list()
  live overview = await Server.demands.overview()
  live stages = Map.of(@overview, it => (it.match_id, it.stage))

  <title>"Matches"</title>
  <header>
    <hgroup>
      <h1>"Matches"</h1>
      <p>
        if @me.is_secretary {
          "Three or more owners have made each of these complaints. You can't see any others."
        } else {
          "Other owners have made the same complaint as you. Only they and the secretary see it."
        }
      </p>
    </hgroup>
    if @me.is_secretary { <LetterheadButton/> }
  </header>
  if @summaries.is_empty() {
    <p class="empty">"There are none yet. One appears here when three owners agree."</p>
  }
  <div class="tiles">
    for summary in @summaries {
      <MatchTile summary={summary} stage={@stages.get(summary.id)}/>
    }
  </div>
}

view MatchTile(summary: Summary, stage: Stage?) {
  <a
    class="card stack tile"
    href="/matches/{summary.id}"
    aria-label="{summary.broker.name}: {summary.heading.label}"
  >
    <div class="card-top">
      <hgroup>
        <h2>{summary.broker.name}</h2>
        <p>"{summary.heading.label} · {summary.broker.town}"</p>
      </hgroup>
      if summary.waiting_count > 0 {
        <span class="badge warning">"{summary.waiting_count} to be checked"</span>
      } else {
        match summary.warning?.is_lifted {
          none => <span class="badge warning">"No warning yet"</span>
          some(false) => <span class="badge danger">"Warning published"</span>
          some(true) => <span class="badge">"Warning lifted"</span>
        }
      }
    </div>
    <p class="facts">
      <strong>{summary.owner_count.with_noun("owner", "owners")}</strong>
      if summary.owed > 0 { <span>"{rupees(summary.owed)} owed"</span> }
      <span class="muted">"Opened {day_text(summary.opened_on)}"</span>
    </p>
    if stage is some(shown) { <DemandStage stage={shown}/> }
  </a>
}

view DemandStage(stage: Stage) {
  <p class="facts demand">
    match stage {
      :proposed(signature_count, awaits_me) => {
        <span>"Demand proposed"</span>
        <span class="badge primary">{signature_count.with_noun("signature", "signatures")}</span>
        if awaits_me { <span class="badge warning">"Waiting for your answer"</span> }
      }
      :issued(state) => {
        <span>"Demand issued"</span>
        <StateBadge state={state}/>
      }
    }
  </p>
}
