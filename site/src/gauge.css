.gauge { position: relative; width: min(100%, 25rem); margin-inline: auto; container-type: inline-size }
svg { display: block; width: 100%; overflow: visible }
path { fill: none; stroke-width: 30 }
text { fill: var(--muted-foreground); font-size: 11px; text-anchor: middle }

.ticks { stroke: #4d5a74; stroke-width: 6; stroke-dasharray: 0.2 4.79 }
.track { stroke: #1e2a4a; filter: drop-shadow(0 0 14px #3556a855) }
.cells { stroke: var(--panel); stroke-dasharray: 0.25 1.75; stroke-dashoffset: 0.125; opacity: 0.7; pointer-events: none }

/* The bands light up one after another, starting with the highest bid. */
.band {
  stroke: currentColor;
  filter: drop-shadow(0 0 3px currentColor) drop-shadow(0 0 16px color-mix(in srgb, currentColor 60%, transparent));
  animation: fill linear backwards;
}
.band.rank-0 { opacity: 0.6 }
@keyframes fill { from { stroke-dasharray: 0 200 } }
@media (prefers-reduced-motion: reduce) { .band { animation-name: none } }

.reading { position: absolute; inset: 28% 20% 18%; display: grid; place-content: center; text-align: center; color: var(--muted-foreground) }
.reading :global(strong) { color: var(--foreground); font-size: 11cqi; line-height: 1.15; letter-spacing: -0.02em; text-shadow: 0 0 24px #ffab3d88 }

.swatch { flex: none; display: inline-block; width: 0.6rem; height: 0.6rem; border-radius: 50%; background: currentColor; box-shadow: 0 0 8px currentColor }
.swatch.rank-0 { background: none; box-shadow: inset 0 0 0 1px currentColor }

.rank-0 { color: #7f9bd6 }
.rank-1 { color: #ffab3d }
.rank-2 { color: #3dd6f5 }
.rank-3 { color: #b18cff }
.rank-4 { color: #b5e853 }
.rank-5 { color: #ff7ac2 }
.rank-6 { color: #6ea0ff }
.rank-7 { color: #52e8bd }
