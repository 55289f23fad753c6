.score { margin: 0; padding: 0.25rem 0.75rem; list-style: none; background: var(--panel); border: 1px solid var(--rule); border-radius: 12px; }

li { display: grid; grid-template-columns: 2.5rem 7.5rem minmax(0, 1fr) 1rem 11.25rem; align-items: center; gap: 0.5rem; padding: 0.45rem 0; }
li + li { margin: 0; border-top: 1px solid var(--rule); }
b, small { display: block; line-height: 1.3; }
small { color: var(--muted-foreground); font-size: 0.75rem; }

.lane { width: 100%; height: 2rem; mask-image: linear-gradient(to right, transparent, black 12%); }
.lane path { stroke: var(--rule); }
.lane circle { opacity: 0.85; }

.rounds { fill: none; stroke: var(--rule); stroke-width: 3; rotate: -90deg; }
.rounds circle + circle { stroke: var(--muted-foreground); }

@media (max-width: 40rem) {
  li { grid-template-columns: 2rem minmax(0, 1fr) 1rem 10.5rem; gap: 0.35rem; }
  .traits { position: absolute; clip-path: inset(50%); }
}
