.progress p { display: flex; flex-wrap: wrap; align-items: baseline; justify-content: space-between; gap: 0 1rem; max-width: none }
.progress strong { font-size: 1.25rem }
.trough { height: 0.45rem; margin-top: 0.5rem; border-radius: 1rem; background: #1b2540 }
.trough div { height: 100%; border-radius: inherit; background: linear-gradient(90deg, #b4531c, var(--primary)); box-shadow: 0 0 12px #ffab3d99 }

.plot { position: relative; display: flex; height: 15rem; margin: 1.5rem 0 1.75rem 3.5rem; color: var(--muted-foreground); font-size: 0.75rem; direction: ltr }
.level, .goal { position: absolute; inset-inline: 0; border-bottom: 1px solid #ffffff12 }
.level span { position: absolute; right: calc(100% + 0.6rem); translate: 0 -50% }
.goal { border-bottom: 1px dashed; color: var(--primary-text) }
.axis-name { position: absolute; top: calc(100% + 0.6rem); right: calc(100% + 0.6rem) }

svg { position: absolute; inset: 0; z-index: 1; width: 100%; height: 100%; overflow: visible; pointer-events: none; filter: drop-shadow(0 0 6px #ffab3daa) }
polygon { fill: #ffab3d0c }
polyline { fill: none; stroke: var(--primary); stroke-width: 2.5; stroke-linejoin: round; vector-effect: non-scaling-stroke }

.column { position: relative; flex: 1; min-width: 0; border-radius: 4px; color: inherit }
.column:hover { background: #ffffff0d }
.column > * { position: absolute; left: 50%; translate: -50% 0 }
.column > .dot { z-index: 2; max-width: 80%; translate: -50% 50% }
.day { top: calc(100% + 0.6rem) }

.bar, .key-bar { border-radius: 3px 3px 0 0; background: linear-gradient(#4f7fe0aa, #4f7fe033) }
.bar { bottom: 0; width: min(60%, 2.5rem) }
.bar.dirty { background: linear-gradient(#ff5d6caa, #ff5d6c22) }
.key-bar { width: 0.7rem; height: 0.8rem }
.key-line { width: 1.1rem; height: 2px; background: var(--primary) }

/* A dirty day differs in shape as well as in color. */
.dot { width: 0.65rem; aspect-ratio: 1; border-radius: 50%; background: currentColor; box-shadow: 0 0 8px currentColor }
.dot.clean { color: #52e8a0 }
.dot.dirty { color: #ff5d6c; border-radius: 1px; rotate: 45deg }
.dot.pending { color: var(--primary); border: 2px solid; background: var(--panel) }
