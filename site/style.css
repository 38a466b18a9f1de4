@import "stet/look";

@palette { color: #b8324f; gray: warm }

:root {
  --radius: 0.75rem;
  --font-heading: "Iowan Old Style", Charter, Georgia, serif;
  --ticket: #fbd56b;
  --ticket-ink: #4a3200;
}

h1, h2, h3, p { overflow-wrap: anywhere }
.short-form { max-width: 32rem }
.tiles { display: grid; gap: 1rem; grid-template-columns: repeat(auto-fill, minmax(min(15rem, 100%), 1fr)) }

/* A fairground stall's striped and scalloped edge. */
.awning { position: relative; overflow: hidden; padding-top: 3rem }
.awning::before {
  --pale: color-mix(in oklab, var(--primary) 14%, var(--card));
  content: ""; position: absolute; inset: 0 0 auto; height: 28px;
  background:
    linear-gradient(90deg, var(--primary) 50%, var(--pale) 0) 0 0 / 56px 14px repeat-x,
    radial-gradient(circle at 14px 0, var(--primary) 13.5px, transparent 14px) 0 14px / 56px 14px repeat-x,
    radial-gradient(circle at 42px 0, var(--pale) 13.5px, transparent 14px) 0 14px / 56px 14px repeat-x;
}

.facts { display: flex; flex-wrap: wrap; gap: 0.25rem 1.25rem; margin: 0; padding: 0; list-style: none }
.facts li { display: flex; align-items: center; gap: 0.4rem; margin: 0; color: var(--muted-foreground); font-size: 0.875rem }

/* Signing in */
.sign-in { width: 100%; max-width: 24rem; margin-inline: auto }
.signed-out { visibility: hidden }
.sign-in-again { width: 26rem; border: 0; background: none; box-shadow: none }
.sign-in-again[open] { display: grid; gap: 1rem }
.sign-in-again > .row { order: -1 }
.sign-in-again::backdrop { background: var(--background) }
fieldset[name=code] { display: contents }
