.book { margin-top: 1.5rem; }
header { display: flex; flex-wrap: wrap; align-items: baseline; gap: 0 1rem; }
h2 { margin: 0; font-size: 1.5rem; }
h3 { display: flex; align-items: center; gap: 0.45rem; margin: 0; font-size: 1.1rem; }
p { margin: 0; color: var(--muted-foreground); }
b { color: var(--foreground); }

ul { display: grid; grid-template-columns: repeat(5, minmax(0, 1fr)); gap: 0.75rem; margin: 0.75rem 0 0; padding: 0; list-style: none; }
li { display: grid; grid-template-rows: auto 1fr auto; gap: 0.3rem; margin: 0; padding: 0.75rem; border: 1px dashed var(--input); border-radius: 12px; }
li.found { background: var(--panel); border: 1px solid var(--rule); }
li:not(.found) p { font-style: italic; }

.players { display: grid; grid-template-columns: repeat(5, minmax(0, 2.75rem)); }
button { min-width: 0; height: 2.5rem; padding: 0.15rem; }
button :global(svg) { width: 100%; height: 100%; }
button:disabled { filter: contrast(0); opacity: 0.2; }
button.playing { background: light-dark(#f6e2ae, #57452a); }

@media (max-width: 60rem) {
  ul { grid-template-columns: repeat(2, minmax(0, 1fr)); gap: 0.5rem; }
  h3 { font-size: 1rem; }
}
