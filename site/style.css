@import "stet/look";

@palette { color: #b5432b; gray: warm }

:root {
  --font-heading: "Iowan Old Style", "Palatino Linotype", Palatino, Georgia, "Liberation Serif", serif;
  --paper: light-dark(#f7f0e3, #191614);
  --panel: light-dark(#fffbf3, #25211e);
  --rule: light-dark(#e4d8c3, #3b352f);
}

html, body { background: var(--paper); }

main { max-width: 84rem; margin: 0 auto; padding: 1rem clamp(0.75rem, 2.5vw, 2rem) 3rem; }

.masthead { display: flex; flex-wrap: wrap; align-items: center; gap: 0.5rem; margin-bottom: 1rem; }
.masthead hgroup { flex: 1 1 20rem; }
.masthead h1 { margin: 0; font-size: clamp(1.6rem, 4vw, 2.1rem); line-height: 1.1; }
.masthead p { margin: 0; }
.sound-switch { min-width: 6.5rem; }
.driver-switch { min-width: 10.5rem; }

.instrument { display: grid; grid-template-columns: minmax(0, 3fr) minmax(0, 2fr); gap: 0.75rem 1.5rem; }
.scene { display: block; width: 100%; border-radius: 12px; }
.sampler { font: italic 700 16px var(--font-heading); text-anchor: middle; transition: rotate 0.5s; }
.sampler text { fill: #7d3436; }
.map { grid-row: span 2; }

@media (max-width: 60rem) {
  .instrument { grid-template-columns: minmax(0, 1fr); max-width: 44rem; margin-inline: auto; }
}

/* On a phone that's held sideways, the scene and the pad are side by side, as large as its height allows. map.css places the rest. */
@media (orientation: landscape) and ((max-width: 60rem) or (max-height: 32rem)) {
  main { padding-top: 0.5rem; }
  .masthead { margin-bottom: 0.5rem; }
  .masthead hgroup { flex-basis: 0; }
  .masthead h1 { font-size: 1.3rem; }
  .masthead p { display: none; }

  .instrument {
    --scene-width: calc((100svh - 8.5rem) * 760 / 400);
    --pad-width: calc((100svh - 4rem) * 524 / 444);
    grid-template: auto auto 1fr / minmax(0, var(--scene-width)) minmax(0, var(--pad-width));
    justify-content: center;
    gap: 0.5rem 0.75rem;
    max-width: none;
  }

  .score { grid-column: 1 / -1; }
}

/* A small screen has no free corner, so the latest toast lies on the readings, and scrolls with them. */
@media (max-width: 60rem) or (max-height: 32rem) {
  @supports (anchor-name: --readings) {
    .readings { anchor-name: --readings; }
    .toasts { position: absolute; position-anchor: --readings; --toasts-inset: anchor(top) auto auto anchor(left); }
    .toasts:has(*) { display: grid; width: anchor-size(width); max-width: none; min-height: anchor-size(height); }
    .toasts > * { align-items: center; margin: 0; padding-block: 0.25rem; }
    .toasts > :not(:first-child) { display: none; }
  }
}

.colophon { display: grid; grid-template-columns: repeat(auto-fit, minmax(15rem, 1fr)); align-items: start; gap: 1rem 2rem; margin-top: 2rem; padding-top: 1.25rem; border-top: 1px solid var(--rule); }
.colophon p { margin: 0; color: var(--muted-foreground); }
.colophon b { color: var(--foreground); }
.colophon button { justify-self: end; }

.portrait { width: 100%; filter: drop-shadow(0 0 0.6px rgb(0 0 0 / 0.7)); }
.swatch { width: 1rem; flex: none; }

@media (prefers-reduced-motion: reduce) {
  .flourish { display: none; }
}
