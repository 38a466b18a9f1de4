@import "stet/look";

@palette { color: #b8324f; gray: warm }

:root {
  --radius: 0.75rem;
  --font-heading: "Iowan Old Style", Charter, Georgia, serif;
  --ticket: #fbd56b;
  --ticket-ink: #4a3200;
}

h1, h2, h3, p { overflow-wrap: anywhere }
.card > *, .card :is(h2, h3, p), .board > header > * { margin-block: 0 }
h2, h3 { font-family: var(--font-heading) }
h2 { font-size: 1.3rem }
h3 { font-size: 1.1rem }
form:has(.inline-fields) { max-width: none }
.inline-fields :is(input, select) { width: 100% }
.short-form { max-width: 32rem }
.inline-fields { display: flex; flex-wrap: wrap; align-items: start; gap: 0.75rem 1rem }
.inline-fields > div { flex: 1 1 7rem }
.inline-fields > .long { flex: 3 1 15rem }
.inline-fields > button { margin-top: 1.6rem; min-width: 6rem }
form [role=status]:empty { position: absolute }
.tiles { display: grid; gap: 1rem; grid-template-columns: repeat(auto-fill, minmax(min(15rem, 100%), 1fr)) }

/* A fairground stall's striped and scalloped edge. */
.awning { position: relative; overflow: hidden; padding-top: 3rem }
.awning::before {
  --pale: color-mix(in oklab, var(--primary) 14%, var(--card));
  content: ""; position: absolute; inset: 0 0 auto; height: 28px;
  background:
    linear-gradient(90deg, var(--primary) 50%, var(--pale) 0) 0 0 / 56px 14px repeat-x,
    radial-gradient(circle at 14px 0, var(--primary) 13.5px, transparent 14px) 0 14px / 56px 14px repeat-x,
    radial-gradient(circle at 42px 0, var(--pale) 13.5px, transparent 14px) 0 14px / 56px 14px repeat-x;
}

.facts { display: flex; flex-wrap: wrap; gap: 0.25rem 1.25rem; margin: 0; padding: 0; list-style: none }
.facts li { display: flex; align-items: center; gap: 0.4rem; margin: 0; color: var(--muted-foreground); font-size: 0.875rem }

/* A drawing's link covers its whole card. */
.drawing a { color: inherit; text-decoration: none }
.drawing a::after { content: ""; position: absolute; inset: 0 }
.drawing:hover { border-color: var(--primary) }
.tiles:has(> .drawing) { grid-template-columns: repeat(auto-fill, minmax(min(26rem, 100%), 1fr)) }
.banner { --gap: 0.4rem }

.screens { display: flex; gap: clamp(0.9rem, 3vw, 1.75rem); overflow-x: auto; border-bottom: 1px solid var(--border) }
.screens a {
  padding: 0.6rem 0; white-space: nowrap; font-weight: 500; text-decoration: none;
  color: var(--muted-foreground); border-bottom: 2px solid transparent;
}
.screens a[aria-current] { color: var(--foreground); border-color: var(--primary) }

/* A prize's picture is its theme's icon on a gingham cloth. */
.picture {
  --tint: oklch(0.7 0.15 var(--hue));
  --check: color-mix(in oklab, var(--tint) 16%, transparent);
  display: grid; place-items: center; flex: none; width: 2.5rem; height: 2.5rem; border-radius: 0.6rem;
  color: color-mix(in oklab, var(--tint) 55%, var(--foreground));
  background-color: color-mix(in oklab, var(--tint) 16%, var(--card));
}
.picture svg { width: 1.4rem; height: 1.4rem }
.prize { display: grid; grid-template: auto 1fr auto / minmax(0, 1fr); gap: 0; padding: 0; overflow: hidden }
.prize > .picture {
  width: auto; height: 7rem; border-radius: 0; background-size: 28px 28px;
  background-image: linear-gradient(var(--check) 50%, transparent 0), linear-gradient(90deg, var(--check) 50%, transparent 0);
}
.prize > .picture svg {
  box-sizing: content-box; width: 2.5rem; height: 2.5rem; padding: 1rem; stroke-width: 1.5;
  border-radius: 50%; background: var(--card);
}
.prize .about { display: grid; align-content: start; gap: 0.25rem; padding: 0.9rem 1rem 0 }
.prize h3 { font-size: 1.25rem }
.prize .badge { justify-self: start }
.prize .about p { font-size: 0.875rem }
.prize .controls { display: grid; gap: 0.6rem; padding: 0.75rem 1rem 1rem }

.tickets { display: flex; flex-wrap: wrap; gap: 0.3rem }
.ticket {
  display: inline-block; flex: none; min-width: 3.4em; padding: 0.25em 0.75em; border-radius: 0.2em;
  font: 700 0.8125rem/1.4 ui-monospace, monospace; text-align: center; white-space: nowrap;
  color: var(--ticket-ink);
  background:
    radial-gradient(circle at 0 50%, transparent 0.24em, var(--ticket) 0.27em) left / 51% 100% no-repeat,
    radial-gradient(circle at 100% 50%, transparent 0.24em, var(--ticket) 0.27em) right / 51% 100% no-repeat;
}
@media (prefers-reduced-motion: no-preference) { .prize .ticket { animation: drop 0.25s ease-out } }
@keyframes drop { from { opacity: 0; transform: translateY(-0.75rem) rotate(-12deg) } }

.choosing { display: grid; gap: 1rem; grid-template-columns: minmax(0, 1fr) }
/* The tickets keep to one row of a fixed height, so that no button moves under a tapping finger. */
.choosing .tickets { flex-wrap: nowrap; align-items: center; height: 1.75rem; overflow: auto hidden; scrollbar-width: none }
.wallet, .ranking { --gap: 0.6rem }
.stepper { display: flex; align-items: center; gap: 0.25rem }
.stepper .icon { border-radius: 50% }
.stepper output { min-width: 2.25rem; font-size: 1.15rem; font-weight: 700; text-align: center }
.stepper .ghost { margin-inline-start: auto }
.favorite { display: flex; align-items: center; gap: 0.6rem; overflow-wrap: anywhere }
.favorite b { flex: none; color: var(--primary-text) }

/* This stays just below the look's header, which is 3.25rem high. */
.pinned { position: sticky; top: 3.25rem; z-index: 1; display: grid; gap: 0.25rem; background: var(--background) }
.pinned > p { max-width: none; margin: 0 }
/* A long banner would push the notice off a small screen, or behind a bar at its foot. */
.pinned:has(.alert) { bottom: 9rem }

/* On a narrow screen the wallet scrolls away, so a tally of the unused entries stays in view. */
.tally {
  display: flex; justify-content: space-between;
  padding: 0.6rem 1rem; border-radius: var(--radius); color: var(--ticket-ink); background: var(--ticket);
}
.tally a { color: inherit }
.wallet [role=status] { min-height: 2lh }
.ranking { scroll-margin-top: 7rem }
main:has(.pinned .alert) .ranking { scroll-margin-top: 12rem }

@media (min-width: 56rem) {
  .choosing { grid-template: auto 1fr / minmax(0, 1fr) 20rem; align-items: start }
  .choosing > .tiles { grid-area: 1 / 1 / 3 }
  .choosing .wallet .tickets { flex-wrap: wrap; height: auto }
  .tally, .pinned:not(:has(.alert)) { display: none }
}

/* On a phone the picture goes beside the words, so that more baskets fit on the screen. */
@media (max-width: 34rem) {
  .prize { grid-template: 1fr auto / 4.5rem minmax(0, 1fr) }
  .prize > .picture { grid-row: span 2; height: auto }
  .prize > .picture svg { width: 1.75rem; height: 1.75rem; padding: 0.7rem }
}

/* Closing, and the pickup desk */
.closing ol { display: grid; gap: 1.5rem; grid-template-columns: repeat(auto-fit, minmax(14rem, 1fr)); margin: 0.5rem 0; padding: 0; list-style: none }
.closing li { display: grid; gap: 0.4rem; align-content: start; margin: 0 }
.closing li svg { width: 2rem; height: 2rem; color: var(--primary-text) }
.beside { display: flex; align-items: center; gap: 0.75rem }
.desk-search { flex: 1 1 18rem }
.desk-card { display: grid; gap: 0.75rem 1.5rem; align-items: center; padding: 1rem }
.desk-card .line { display: grid; gap: 0.3rem }
.give-away input { width: 100% }
.holder { font-size: 1.1rem }
.next, .history, .refusal { color: var(--muted-foreground); font-size: 0.8125rem }
.history, .history summary { margin: 0; padding: 0; border: 0; min-height: 0; font-weight: 400 }
.history summary { width: fit-content }
@media (min-width: 56rem) {
  .desk-search { flex-grow: 0 }
  .desk-card { grid-template-columns: minmax(0, 2fr) minmax(0, 3fr) 15rem }
  .desk-card > :nth-child(3) { justify-self: end }
}

/* Results */
.verdict.lucky { border-color: var(--ticket); background: color-mix(in oklab, var(--ticket) 24%, var(--card)) }
.verdict.lucky h2 { font-size: 2rem }
.win { max-width: 34rem; padding: 1rem }
.win .ticket { margin-inline-start: auto; font-size: clamp(1.1rem, 3vw, 1.6rem) }

.board { min-height: 100dvh; padding: 4rem 3vw 2rem; color: var(--foreground); background: var(--background) }
.board > header { display: grid; justify-items: center; gap: 0.5rem; margin-bottom: 2rem; text-align: center; font-size: 1.5rem }
.board > footer { margin-top: 1rem; text-align: center }
.board h1 { font-size: clamp(2rem, 4vw, 4rem) }
.board h1 a { color: inherit; text-decoration: none }
.board .facts li { font-size: 1.1rem }
.board .tiles { grid-template-columns: repeat(auto-fit, minmax(min(max(18rem, 22vw), 100%), 1fr)) }
.board .winning { flex-wrap: wrap; gap: 0.2rem 0.75rem }
.board .prize { grid-template: 1fr auto / 5.5rem minmax(0, 1fr) }
.board .prize > .picture { grid-row: span 2; height: auto }
.board .prize h3 { font-size: max(1.2rem, 1.5vw) }
.board .about p { display: none }
.board .ticket { font-size: max(1.5rem, 2vw) }

/* Nobody can scroll a projector, so a page is two rows that fit it. Words are cut short before a number is. */
@media (min-width: 60rem) and (min-height: 36rem) {
  .board { display: flex; flex-direction: column; height: 100dvh; padding-block: max(2.25rem, 6vh) 2vh }
  .board > header { margin-bottom: 2vh }
  .board h1 { max-width: 100%; overflow: hidden; text-overflow: ellipsis; white-space: nowrap }
  .board .tiles { flex: 1; min-height: 0; grid-template-columns: repeat(auto-fit, minmax(21vw, 1fr)); grid-auto-rows: minmax(0, 1fr) }
  .board .prize { container-type: size; grid-template: minmax(0, 1fr) auto / 5.5rem minmax(0, 1fr) }
  .board .about { overflow: hidden }

  /* A number is as large as its card allows. A ticket is 0.62em wide for each digit, and 2.2em more. */
  .board .tiles { --ticket-ems: max(3.4, 0.62 * var(--digits) + 2.2) }
  .board .ticket { font-size: min(20cqh, (100cqw - var(--beside, 8rem)) / var(--ticket-ems)) }

  /* Up to four prizes share one tall row, with their pictures on top. */
  .board .one-row .prize { grid-template: minmax(0, 1fr) minmax(0, auto) auto / minmax(0, 1fr); text-align: center }
  .board .one-row .prize > .picture { grid-row: auto; container-type: size; overflow: hidden }
  .board .one-row .prize > .picture svg { display: block; width: 45cqmin; height: 45cqmin; padding: 12cqmin }
  .board .one-row .about { max-height: 30cqh }
  .board .one-row .prize h3 { font-size: min(7cqh, 10cqw) }
  .board .one-row .winning { flex-direction: column; flex-wrap: nowrap }
  .board .one-row .ticket { font-size: min(28cqh, (100cqw - 2.5rem) / var(--ticket-ems)) }
  .board .one-row small { font-size: min(3.5cqh, 5.5cqw) }
}

/* On a narrow one, the words need the picture's room. */
@media (60rem <= width < 80rem) {
  .board .prize { --beside: 3.25rem; grid-template-columns: 0.75rem minmax(0, 1fr) }
  .board .prize > .picture svg { display: none }
}

.slip-forms { --column-width: 32rem }

/* A paper slip, which is all that's printed while it's shown. */
.slip-dialog { width: 30rem }
.slip-dialog[open] { display: grid; gap: 1rem }
.slip { --gap: 0.75rem; padding: 1.25rem; border: 2px dashed; border-radius: var(--radius); text-align: center }
.slip-dialog :is(p, h2, footer) { margin: 0 }
.slip .code { font: 700 clamp(1.25rem, 7vw, 2.25rem) ui-monospace, monospace; letter-spacing: 0.08em }
@media print {
  :has(.slip) > :not(.slip, :has(.slip)) { display: none }
  .slip { max-width: 26rem }
}

.pin { -webkit-text-security: disc }
.slip-bar {
  position: sticky; bottom: 0; z-index: 2; display: flex; align-items: center; justify-content: end; gap: 1rem;
  padding: 0.6rem max(1rem, 50vw - 35.5rem); border-top: 1px solid var(--border); background: var(--card); overflow-wrap: anywhere;
}
.slip-bar button { flex: none; min-width: 7rem; min-height: 2.75rem }

/* Signing in */
.sign-in { width: 100%; max-width: 24rem; margin-inline: auto }
.signed-out { visibility: hidden }
.sign-in-again { width: 26rem; border: 0; background: none; box-shadow: none }
.sign-in-again[open] { display: grid; gap: 1rem }
.sign-in-again > .row { order: -1 }
.sign-in-again::backdrop { background: var(--background) }
fieldset[name=code] { display: contents }
