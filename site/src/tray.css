.tunes { display: grid; grid-template-columns: minmax(0, 3fr) minmax(0, 1fr); align-items: start; gap: 0.75rem 1.5rem; margin-top: 0.75rem; }
.tray { --willow: light-dark(#2c56a8, #8fadea); padding: 0.6rem 0.75rem 0.75rem; background: var(--panel); border: 1px solid var(--rule); border-radius: 12px; }

header { display: flex; flex-wrap: wrap; align-items: center; gap: 0.5rem; scroll-margin-bottom: 5.5rem; }
.title { display: flex; flex: 1 1 16rem; align-items: center; gap: 0.75rem; min-width: 0; margin-right: 0.5rem; }
.title:has(h2) { flex-basis: auto; min-width: min(16rem, 100%); }
.title h2, .title input { min-width: 0; margin: 0; font: 700 1.25rem/1.3 var(--font-heading); }
.title h2 { overflow-wrap: anywhere; white-space: pre-wrap; }
.title input { flex: 1; }
.title button { flex: none; }
.length { color: var(--muted-foreground); white-space: nowrap; }
.transport { display: flex; gap: 0.5rem; }
.pause-switch { min-width: 7rem; }
.loop { display: flex; align-items: center; gap: 0.4rem; padding: 0.4rem 0.25rem; }
.address { margin-top: 0.6rem; }

/* Each step is a piece of willow pattern. */
.tray :global(.steps) { display: grid; grid-template-columns: repeat(auto-fill, minmax(9.25rem, 1fr)); gap: 0.5rem; margin: 0.6rem 0 0; }
.tray :global(.steps > li) { gap: 0; margin: 0; padding: 0.15rem 0.15rem 0.35rem 0; background: light-dark(#f6f8fb, #222a3a); border: 3px double var(--willow); border-radius: 14px; }
.tray :global(.steps > li:has(.rest)) { background: none; border-color: var(--input); }
.tray :global(.steps > li:has([aria-current])) { background: light-dark(#f6e2ae, #57452a); border-color: #d9a938; }
ol.steps { padding: 0; list-style: none; }
ol.steps .tile { gap: 0.25rem; padding: 0.25rem 0 0 0.75rem; }
.tile { position: relative; display: grid; flex: 1; grid-template-columns: minmax(0, 1fr) auto; align-items: center; min-width: 0; }
.tile b { color: var(--willow); font: 700 0.93rem/1.2 var(--font-heading); white-space: nowrap; }
.tile.rest b { color: var(--muted-foreground); font-style: italic; }
.mark { position: absolute; right: 0.4rem; bottom: -0.2rem; color: var(--muted-foreground); font: italic 0.75rem/1 var(--font-heading); }
.tile label { display: flex; grid-column: 1 / -1; align-items: center; gap: 0.35rem; color: var(--muted-foreground); font-weight: 400; }
.tile input[readonly] { width: auto; padding: 0; background: none; border: none; box-shadow: none; field-sizing: content; }
.tile strong { color: var(--foreground); font-size: 0.8rem; white-space: nowrap; }
.tile[aria-current] .mark { display: none; }
.tile input { flex: none; width: 2.1rem; min-height: 0; height: 1.75rem; padding: 0; text-align: center; }

footer { display: grid; align-content: center; min-height: 2.1rem; margin: 0.5rem 0 -0.25rem; padding: 0.2rem 0.6rem; line-height: 1.3; border-radius: 8px; }
footer p { margin: 0; }
.hint { color: var(--muted-foreground); font: italic 1rem/1.15 var(--font-heading); }

footer.pinned { position: sticky; bottom: 0; background: light-dark(#f6e2ae, #57452a); }

/* Pause works during the wait, so the footnote about that goes behind it. */
.tray:has(.waiting) header { position: relative; z-index: 1; background: var(--panel); }

@media (max-width: 60rem) {
  .tunes { grid-template-columns: minmax(0, 1fr); }
  footer { min-height: 2.8rem; }
}
