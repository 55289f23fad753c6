.map { display: flex; flex-direction: column; gap: 0.75rem; }

.readings { display: grid; grid-template-columns: repeat(3, 1fr); gap: 0; margin: 0; padding: 0.5rem 0; text-align: center; background: var(--panel); border: 1px solid var(--rule); border-radius: 12px; }
.readings div + div { border-left: 1px solid var(--rule); }
dt { color: var(--muted-foreground); font-size: 0.75rem; font-weight: 400; }
dd { margin: 0; font: 700 1.6rem/1.1 var(--font-heading); font-variant-numeric: lining-nums tabular-nums; }

.caption { margin: auto 0 -0.75rem; color: var(--muted-foreground); text-align: center; }

/* There's always room for two lines, so that Pause doesn't move as a tune plays. */
.advice { min-height: 2.6em; margin: 0; text-align: center; font: italic 1.05rem/1.3 var(--font-heading); }

.map :global([role="tabpanel"]) { margin: 0; padding: 0; }
.map :global([role="tablist"]) { display: grid; grid-template-columns: repeat(6, 1fr); gap: 0; }
.map :global([role="tab"]) { display: flex; flex-direction: column; align-items: center; gap: 0.3rem; height: auto; padding: 0.5rem 0; font-size: 0.75rem; }
.map :global([role="tab"] svg) { width: 2.6rem; height: 2.1rem; stroke-width: 1.25; }

/* On a phone that's held sideways, the readings and the advice go under the scene, to leave the pad its height. */
@media (orientation: landscape) and ((max-width: 60rem) or (max-height: 32rem)) {
  .map { display: contents; }
  .map :global([role="tabpanel"]) { grid-area: 1 / 2 / span 3; }
  .map :global([role="tablist"]), .caption { grid-column: 1 / -1; }
  .readings { padding: 0.15rem 0; }
  dd { font-size: 1.2rem; }
  .advice { font-size: 0.95rem; }
}
