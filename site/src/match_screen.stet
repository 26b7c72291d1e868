// One match, with each owner's account of what happened.
import avatar { Avatar }
import ../../src/matches { Summary, Voice }
import ./layout { Shell }
import ./parts { DetailsText, PhoneLink, day_text, rupees }

view MatchScreen(id: Int) at "/matches/{id}" in Shell {
  live page = await Server.matches.one(id)
  live broker = @page.summary.broker

  // A title stays in the browser's history, so it doesn't name the broker.
  <title>"Match"</title>
  <hgroup>
    <h1>{@broker.name}</h1>
    <p>"{@page.summary.heading.label} · {@broker.town} · " <PhoneLink phone={@broker.phone}/></p>
  </hgroup>
  <Figures summary={@page.summary}/>
  <div class="stack">
    for voice in @page.voices { <VoiceCard voice={voice}/> }
  </div>
}

view Figures(summary: Summary) {
  <dl class="stats">
    <div><dt>"Owners"</dt><dd>{summary.owner_count}</dd></div>
    <div><dt>"Complaints"</dt><dd>{summary.complaint_count}</dd></div>
    <div><dt>"Still owed"</dt><dd>{rupees(summary.owed)}</dd></div>
    <div><dt>"Opened"</dt><dd>{day_text(summary.opened_on)}</dd></div>
  </dl>
}

view VoiceCard(voice: Voice) {
  <article class="card stack voice">
    <header class="row">
      <Avatar name={voice.name}/>
      <hgroup>
        <h2>
          {voice.name}
          if voice.is_me { " (you)" }
        </h2>
        <p>"{voice.contact.town} · " <PhoneLink phone={voice.contact.phone}/></p>
      </hgroup>
      if voice.accounts.size > 1 {
        <span class="badge end">"{voice.accounts.size} complaints, one voice"</span>
      }
    </header>
    for i, account in voice.accounts key i {
      <div class="stack account"><DetailsText details={account.details}/></div>
    }
  </article>
}
