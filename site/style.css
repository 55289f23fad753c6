@import "stet/look";

@palette { color: #b5432b; gray: warm }

:root {
  --font-heading: "Iowan Old Style", "Palatino Linotype", Palatino, Georgia, "Liberation Serif", serif;
  --paper: light-dark(#f7f0e3, #191614);
  --panel: light-dark(#fffbf3, #25211e);
  --rule: light-dark(#e4d8c3, #3b352f);
}

html, body { background: var(--paper); }

main { max-width: 84rem; margin: 0 auto; padding: 1rem clamp(0.75rem, 2.5vw, 2rem) 3rem; }

.masthead { display: flex; flex-wrap: wrap; align-items: center; gap: 0.5rem; margin-bottom: 1rem; }
.masthead hgroup { flex: 1 1 20rem; }
.masthead h1 { margin: 0; font-size: clamp(1.6rem, 4vw, 2.1rem); line-height: 1.1; }
.masthead p { margin: 0; }
.sound-switch { min-width: 6.5rem; }
.driver-switch { min-width: 10.5rem; }

.instrument { display: grid; grid-template-columns: minmax(0, 3fr) minmax(0, 2fr); gap: 0.75rem 1.5rem; }
.scene { display: block; width: 100%; border-radius: 12px; }
.sampler { font: italic 700 16px var(--font-heading); text-anchor: middle; transition: rotate 0.5s; }
.sampler text { fill: #7d3436; }
.map { grid-row: span 2; }

@media (max-width: 60rem) {
  .instrument { grid-template-columns: minmax(0, 1fr); max-width: 44rem; margin-inline: auto; }

  /* At the bottom, a toast would cover the control. */
  .toasts { --toasts-inset: 0.5rem 0.75rem auto auto; }
}

.colophon { display: grid; grid-template-columns: repeat(auto-fit, minmax(15rem, 1fr)); align-items: start; gap: 1rem 2rem; margin-top: 2rem; padding-top: 1.25rem; border-top: 1px solid var(--rule); }
.colophon p { margin: 0; color: var(--muted-foreground); }
.colophon b { color: var(--foreground); }
.colophon button { justify-self: end; }

.portrait { width: 100%; filter: drop-shadow(0 0 0.6px rgb(0 0 0 / 0.7)); }
.swatch { width: 1rem; flex: none; }

@media (prefers-reduced-motion: reduce) {
  .flourish { display: none; }
}
