@import "stet/look";

/* The app is a control room at night, lit in amber. index.html keeps it dark on every screen, so the light colors are for paper. */
@palette { color: #ffab3d; gray: cool }

:root {
  --radius: 0.6rem;
  --font-size: 0.9375rem;
  --background: light-dark(#fff, #0b0f1a);
  --card: light-dark(#fff, #111726);
  --popover: light-dark(#fff, #151c2e);
  --muted: light-dark(#f6f7fa, #1a2236);
  --accent: light-dark(#f3f4f8, #1d2740);
  --border: light-dark(#dde1ea, #232c42);
  --panel: light-dark(#fff, #070a13);
}

.brand svg { box-shadow: 0 0 14px #ffab3d88 }
main.flow > section { border-top: 1px solid var(--border); padding-top: 1.25rem }
.recap p, .ending { max-width: none }
.tight { --gap: 0.4rem }
.whoami { color: inherit; text-decoration: none }

.pair { display: grid; grid-template-columns: 1fr 1fr; gap: 1rem }
.pair input { width: 100% }
.stage { margin-inline-start: 0.3em; color: var(--primary-text); font-weight: 400 }

/* The gauge's panel, with a card beside it where there's room. */
.floor { display: flex; flex-wrap: wrap; gap: 1.25rem }
.floor > .panel { flex: 3 1 26rem }
.floor > .card { flex: 2 1 19rem; display: flex; flex-direction: column; max-width: none; margin: 0 }
.floor > .card > footer { margin-top: auto; justify-content: end }

.panel {
  display: grid;
  align-content: center;
  gap: 1rem;
  min-width: 0;
  padding: 1.5rem;
  border: 1px solid var(--border);
  border-radius: calc(var(--radius) * 1.5);
  background: radial-gradient(ellipse at 50% 35%, #131c36, var(--panel) 70%);
}

.envelopes { display: grid; gap: 0.15rem; text-align: center }
.envelopes p { font-weight: 600 }
.envelopes svg { width: 1.4rem; height: 1.4rem; margin-inline: 0.15rem; color: var(--primary-text); filter: drop-shadow(0 0 6px #ffab3d99) }

.legend { display: flex; flex-wrap: wrap; justify-content: center; gap: 0.4rem 1.25rem; margin: 0; padding: 0; color: var(--muted-foreground); font-size: 0.875rem }
.legend li { display: flex; align-items: center; gap: 0.45rem; margin: 0 }
.legend b { color: var(--foreground) }

.bidder { display: flex; align-items: center; gap: 0.75rem; padding: 0.25rem 0.5rem }
.bidder small { display: block }

/* Large figures, two to a row, at the foot of a card. */
.figures { display: grid; grid-template-columns: 1fr 1fr; gap: 1.25rem; margin-top: auto; padding-top: 1.25rem; border-top: 1px solid var(--border) }
.figures dd { font-size: 1.6rem; font-weight: 600 }

/* A short bill, with one figure to a line. */
.tally { display: grid; grid-template-columns: 1fr; gap: 0.4rem; font-variant-numeric: tabular-nums }
.tally > div { display: flex; align-items: baseline; justify-content: space-between; gap: 1rem }
.tally > .sum { padding-top: 0.5rem; border-top: 1px solid var(--border); font-weight: 600 }

/* A mailing's name may be one long word. */
.standing, .ending, .floor hgroup { overflow-wrap: anywhere }

/* A member's own standing bid. */
.standing { --gap: 0.75rem }
.standing h2 svg { margin-inline-end: 0.5rem; color: var(--primary-text) }
.standing dl { display: flex; flex-wrap: wrap; gap: 0.5rem clamp(1.25rem, 5vw, 3rem) }
.standing dd { font-size: 1.25rem; font-weight: 600 }
.standing .row > p { flex: 1 1 16rem; max-width: none }
#days-bid:empty { display: none }

.rules { --column-width: 24rem; --gap: 1.25rem; align-items: stretch }
.rules h2 { display: flex; align-items: center; gap: 0.6rem }
.rules svg { color: var(--primary-text) }

.welcome { display: grid; grid-template-columns: repeat(auto-fit, minmax(17rem, 24rem)); place-content: center; align-items: center; gap: 2rem 5rem; min-height: 100dvh; padding: 1.5rem }
.welcome > .stack:first-child { text-align: center }
.sign-in { width: 100%; max-width: 24rem; margin-inline: auto }
.signed-out { visibility: hidden }
.sign-in-again { width: 26rem; border: 0; background: none; box-shadow: none }
.sign-in-again[open] { display: grid; gap: 1rem }
.sign-in-again > .row { order: -1 }
.sign-in-again::backdrop { background: var(--background) }
