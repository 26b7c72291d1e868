// One match, with each owner's account of what happened.
import avatar { Avatar }
import widgets/dialog
import ../../src/account
import ../../src/demands
import ../../src/matches { CardNumber, Summary, Voice }
import ./layout { Shell }
import ./letter_card { LetterCard }
import ./new_proposal { NewProposal }
import ./parts { DetailsText, PhoneLink, day_text, rupees }
import ./payment_parts { PaymentList }
import ./proposal_card { ProposalCard }
import ./warning_panel { WarningPanel }

view MatchScreen(id: Int) at "/matches/{id}" in Shell {
  live me = await Server.account.me()
  live page = await Server.matches.one(id)
  live demands = await Server.demands.of_match(id)
  live broker = @page.summary.broker
  var is_proposing = false

  // A title stays in the browser's history, so it doesn't name the broker.
  <title>"Match"</title>
  <header>
    <hgroup>
      <h1>{@broker.name}</h1>
      <p>"{@page.summary.heading.label} · {@broker.town} · " <PhoneLink phone={@broker.phone}/></p>
    </hgroup>
    if @me.is_secretary and @demands.proposed is none {
      if @demands.is_broker_listed {
        <button on.click={@is_proposing = true}>"Propose a demand"</button>
      } else {
        <p class="muted">"To propose a demand, first add this broker under Brokers."</p>
      }
    }
  </header>
  if @is_proposing {
    <NewProposal match_id={id} on.close={@is_proposing = false}/>
  }
  <Figures summary={@page.summary}/>
  <div class="with-aside">
    <div class="stack">
      if @demands.proposed is some(proposed) {
        <ProposalCard proposed={proposed} is_secretary={@me.is_secretary}/>
      }
      for letter in @demands.letters { <LetterCard match_id={id} letter={letter}/> }
      // A new owner can come first in the list, and mustn't take over a question about another.
      for i, voice in @page.voices key (voice.card else -i) {
        <VoiceCard match_id={id} voice={voice} is_secretary={@me.is_secretary}/>
      }
    </div>
    <WarningPanel summary={@page.summary} is_secretary={@me.is_secretary} holdup={@page.holdup}/>
  </div>
}

view Figures(summary: Summary) {
  <dl class="stats">
    <div><dt>"Owners"</dt><dd>{summary.owner_count}</dd></div>
    <div><dt>"Complaints"</dt><dd>{summary.complaint_count}</dd></div>
    <div><dt>"Still owed"</dt><dd>{rupees(summary.owed)}</dd></div>
    <div><dt>"Opened"</dt><dd>{day_text(summary.opened_on)}</dd></div>
  </dl>
}

view VoiceCard(match_id: Int, voice: Voice, is_secretary: Bool) {
  <article class="card stack voice" class.waiting={voice.admission is :waiting}>
    <header class="row">
      <Avatar name={voice.name}/>
      <hgroup>
        <h2>
          {voice.name}
          if voice.is_me { " (you)" }
        </h2>
        <p>"{voice.contact.town} · " <PhoneLink phone={voice.contact.phone}/></p>
      </hgroup>
      if voice.accounts.size > 1 {
        <span class="badge end">"{voice.accounts.size} complaints, one voice"</span>
      }
    </header>
    for i, account in voice.accounts key i {
      <div class="stack account">
        <DetailsText details={account.details} settled_on={account.settled_on}/>
        <PaymentList payments={account.payments} balance={account.balance}/>
        if account.broker is some(broker) {
          <p class="spelling muted">
            "Gave the broker as " <strong>"{broker.name}, {broker.town}"</strong>
          </p>
        }
      </div>
    }
    if voice.admission is not :admitted {
      <footer class="card-foot">
        if is_secretary and voice.card is some(card) {
          <AdmissionButtons match_id={match_id} voice={voice} card={card}/>
        } else if voice.admission is :waiting {
          <p>
            "This came after the match formed, so the secretary checks it before you and the other owners see each other."
          </p>
        } else {
          <p>"The secretary has read this, and is keeping it apart from the other owners."</p>
        }
      </footer>
    }
  </article>
}

view AdmissionButtons(match_id: Int, voice: Voice, card: CardNumber) {
  if voice.admission is :waiting {
    <p>"This came after the match formed. Check their papers before they see the others' names."</p>
    <button
      class="small"
      aria-label="Keep {voice.name} apart"
      on.click={await Server.matches.decide(match_id, card, false)}
    >
      "Keep apart"
    </button>
  } else {
    <p class="muted">"Kept apart. They and the other owners can't see each other."</p>
  }
  <button
    class="small"
    aria-label="Let {voice.name} in"
    on.click={
      detail =
        "They and the other owners will see each other's names and accounts. That can't be undone."
      if await dialog.confirm(
        "Let {voice.name} into this match?",
        detail: detail,
        accept: "Let them in",
      ) {
        await Server.matches.decide(match_id, card, true)
      }
    }
  >
    "Let in"
  </button>
}
