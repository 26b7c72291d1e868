@import "stet/look";

/* The colors are those of a painted lorry: an indigo cab, with marigold and vermilion trim. */
@palette { color: #2c3a96; gray: warm }

:root {
  --marigold: #f7b500;
  --vermilion: #d63a1e;
  --leaf: #17855a;
  --cab: #1d2668;
  --font-size: 1rem;
  --font-heading: "Rockwell", "Roboto Slab", "Noto Serif", Georgia, serif;
}

/* The painted border along the top of every screen. */
body::before {
  content: "";
  position: fixed;
  inset: 0 0 auto;
  z-index: 100;
  height: 5px;
  background: repeating-linear-gradient(
    115deg,
    var(--marigold) 0 18px, var(--vermilion) 18px 36px, #fdf6e3 36px 54px, var(--leaf) 54px 72px
  );
}

.shell > header, .shell > header nav { background: var(--cab) }
.shell > header { --muted-foreground: #c5caf0; box-sizing: content-box; padding-top: 5px }
.shell > header nav a:is(:hover, [aria-current]) { background: #ffffff1f }
.shell > header .brand > svg { background: var(--marigold); color: var(--cab) }
.shell > header nav [aria-current] svg { color: var(--marigold) }
.me { color: inherit; text-decoration: none }

/* The header is one line. The name gets whatever room is left. */
.shell > header > .brand, .shell > header > nav, .session > button, .me > .avatar { flex: none; white-space: nowrap }
.session { flex: 1; flex-wrap: nowrap; justify-content: end; min-width: 0 }
.me { flex-wrap: nowrap; min-width: 0 }
.me > .wide-only { overflow: hidden; text-overflow: ellipsis; white-space: nowrap }

/* Five links don't fit beside everything else until the window is wider. */
@media (48rem < width < 68rem) { .shell > header nav svg { display: none } }
@media (width < 60rem) { nav:has(> :nth-child(5)) + .session .wide-only { display: none } }
@media (48rem < width < 56rem) { .brand > span { position: absolute; width: 1px; overflow: hidden; clip-path: inset(50%) } }

dialog > h2 { margin-bottom: 1rem }

.sign-in { width: 100%; max-width: 24rem; margin-inline: auto }
.signed-out { visibility: hidden }
.sign-in-again { width: 26rem; border: 0; background: none; box-shadow: none }
.sign-in-again[open] { display: grid; gap: 1rem }
.sign-in-again > .row { order: -1 }
.sign-in-again::backdrop { background: var(--background) }
fieldset[name=code] { display: contents }

/* A commercial vehicle's number plate is black on yellow. */
.plate {
  display: inline-block;
  padding: 0.05rem 0.45rem;
  border: 1.5px solid #1a1a1a;
  border-radius: 4px;
  background: #ffd23f;
  color: #1a1a1a;
  font-size: 0.8rem;
  font-weight: 700;
  letter-spacing: 0.04em;
  white-space: nowrap;
}

.cards { --column-width: 17rem; --gap: 1rem; align-items: start }
.applications small { white-space: normal }
.phone { white-space: nowrap }

/* Forms */
.complaint-form [role=combobox] { width: 100% }
.complaint-form .alert { max-width: none }
.field-row { display: grid; grid-template-columns: repeat(auto-fit, minmax(11rem, 1fr)); gap: 1rem; align-items: start }
.choices { display: grid; grid-template-columns: repeat(auto-fit, minmax(16rem, 1fr)); gap: 0.5rem; margin: 0; padding: 0; border: 0 }
.choices label { align-items: start; padding: 0.75rem; border: 1px solid var(--border); border-radius: var(--radius); cursor: pointer }
.choices label:has(:checked) { border-color: var(--primary); background: var(--accent) }
.choices label small { display: block; color: var(--muted-foreground) }

/* Cards for complaints, matches and warnings */
article.card, .tile { --gap: 0.75rem }
article.card > :not(dialog) { margin: 0 }
article.card h2, .tile h2 { font-size: 1.15rem }
.card-top { display: flex; justify-content: space-between; align-items: start; gap: 1rem }
.card-top hgroup { min-width: 0; overflow-wrap: anywhere }
.card-foot { display: flex; flex-wrap: wrap; align-items: center; gap: 0.5rem; padding-top: 0.75rem; border-top: 1px dashed var(--border) }
.card-foot > p { flex: 1 1 17rem; max-width: none; margin: 0; font-size: 0.9rem }
.stats { margin-block: 0 1.5rem }
.stats dd { font-size: clamp(1.25rem, 3vw, 1.75rem) }
.facts { display: flex; flex-wrap: wrap; align-items: center; gap: 0.25rem 1rem }
.story { max-width: 70ch; white-space: pre-wrap; overflow-wrap: anywhere }
.complaint { border-inline-start: 5px solid var(--border) }
.complaint.sealed { border-inline-start-color: var(--primary) }
.complaint.matched { border-inline-start-color: var(--marigold) }
.tiles { display: grid; grid-template-columns: repeat(auto-fill, minmax(min(28rem, 100%), 1fr)); gap: 1rem }
.complaint { display: flex; flex-direction: column; align-items: stretch }
.complaint .story { flex: 1 }
a.tile { color: inherit; text-decoration: none }
a.tile:hover { border-color: var(--primary) }
.account { --gap: 0.5rem; padding-top: 0.75rem; border-top: 1px dashed var(--border) }
.payments { margin: 0; padding: 0.5rem 0.75rem; border-radius: var(--radius); background: var(--muted); list-style: none }
.payments li { display: flex; justify-content: space-between; align-items: center; gap: 0.5rem; margin: 0 }
.spelling { overflow-wrap: anywhere }
.reminder { display: flex; align-items: center; gap: 0.6rem; font-weight: 600; text-decoration: none }
.reminder::after { content: "→"; margin-inline-start: auto }
.voice.waiting { border-color: var(--marigold) }
.published { border-inline-start: 5px solid var(--vermilion) }
.published.lifted { border-inline-start-color: var(--border) }
.card-top:has(.badge) { flex-wrap: wrap; gap: 0.5rem 1rem }

/* Demands */
.proposal { border-inline-start: 5px solid var(--primary) }
.proposal h3 { font-size: 1rem }
.replies { padding: 0; list-style: none }
.replies li { display: flex; flex-wrap: wrap; gap: 0 0.75rem; overflow-wrap: anywhere }
.lines :is(th, td) { white-space: nowrap }
.lines td.wraps { min-width: 8rem; white-space: normal; overflow-wrap: anywhere }
.paper { max-width: 52rem }
.letter { overflow-wrap: anywhere }
.letter > * { margin-block: 0 }
.total { display: flex; flex-wrap: wrap; justify-content: space-between; gap: 0 1rem; max-width: none; font-size: 1.15rem; break-inside: avoid }
.letterhead { display: grid; gap: 0.25rem; padding-bottom: 1rem; border-bottom: 2px solid }
.letterhead strong { font-family: var(--font-heading); font-size: 1.5rem; line-height: 1.25 }
.letterhead address { font-style: normal; white-space: pre-wrap }
.closing { break-inside: avoid; break-before: avoid }
.closing p { max-width: none; margin: 0 }
.closing .signature { margin-top: 1.5rem }
.signature::after { content: ""; display: block; width: 16rem; max-width: 100%; height: 4.5rem; border-bottom: 1px solid }
@media print { body::before, .paper > nav, .toasts { display: none } }

/* A main column, with a narrower one beside it when there's room. */
.with-aside { display: grid; gap: 1.5rem; align-items: start }
@media (min-width: 56rem) { .with-aside { grid-template-columns: minmax(0, 1fr) 22rem } }

/* The three steps, each numbered on a marigold seal. */
.steps { display: grid; gap: 1rem; margin: 0; padding: 0; list-style: none; counter-reset: step }
.steps li { position: relative; padding-inline-start: 2.75rem; counter-increment: step }
.steps strong { display: block }
.steps li::before {
  content: counter(step);
  position: absolute;
  inset-inline-start: 0;
  display: grid;
  place-items: center;
  width: 2rem;
  height: 2rem;
  border-radius: 50%;
  background: var(--marigold);
  color: var(--cab);
  font-weight: 700;
}

/* The visitor's screen */
.welcome { display: grid; gap: 2rem; align-items: center; max-width: 62rem; margin-inline: auto; padding: 1.5rem 1rem }
@media (min-width: 52rem) { .welcome { grid-template-columns: 1fr 24rem; min-height: 90dvh } }
.pitch { --gap: 1.25rem; padding: clamp(1.25rem, 4vw, 2.5rem); border-radius: 1rem; background: var(--cab); color: #eef0ff }
.pitch > svg { width: 3rem; height: 3rem; color: var(--marigold) }
.pitch h1 { color: #fff; font-size: clamp(1.75rem, 4vw, 2.5rem); line-height: 1.15 }
.pitch > p { font-size: 1.125rem }
