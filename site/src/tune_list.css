header { display: flex; flex-wrap: wrap; align-items: center; justify-content: space-between; gap: 0 0.5rem; padding-top: 0.6rem; }
h2 { margin: 0; font-size: 1.25rem; }
p { margin: 0; color: var(--muted-foreground); font-style: italic; }

ul { max-height: 17rem; margin: 0.35rem 0 0; padding: 0.2rem; overflow-y: auto; list-style: none; }
li { display: flex; align-items: center; gap: 0.25rem; margin: 0; }
.open { display: grid; flex: 1; grid-template-columns: minmax(0, 1fr); gap: 0; min-width: 0; padding: 0.3rem 0.6rem; text-align: left; border-radius: 8px; }
.open[aria-current] { background: light-dark(#f6e2ae, #57452a); }
b { overflow: hidden; font: 700 1.05rem/1.3 var(--font-heading); text-overflow: ellipsis; white-space: pre; }
small { color: var(--muted-foreground); }

/* The look doesn't let forced colors replace a current button's, so it has to name the system's own. */
@media (forced-colors: active) {
  .open[aria-current] { color: HighlightText; background: Highlight; }
  .open[aria-current] small { color: inherit; }
}
