@import "stet/look";

/* The app is a control room at night, lit in amber. index.html keeps it dark on every device. */
@palette { color: #ffab3d; gray: cool }

:root { --radius: 0.75rem }

.brand svg { color: var(--primary-text); filter: drop-shadow(0 0 6px currentColor) }
.tight { --gap: 0.4rem }
.whoami { color: inherit; text-decoration: none }

.sign-in { width: 100%; max-width: 24rem; margin-inline: auto }
.signed-out { visibility: hidden }
.sign-in-again { width: 26rem; border: 0; background: none; box-shadow: none }
.sign-in-again[open] { display: grid; gap: 1rem }
.sign-in-again > .row { order: -1 }
.sign-in-again::backdrop { background: var(--background) }
fieldset[name=code] { display: contents }
