.queue { height: calc(100dvh - var(--look-bars)); }

.source-sheet { height: 75dvh; padding: 0; }

.work { display: flex; flex-direction: column; height: 100%; container-type: inline-size; outline: none; }
.work > * { padding-inline: max(1rem, 4cqi, (100% - 48rem) / 2); }

header { padding-top: 1.1rem; }
.ticks { display: flex; gap: 2px; align-items: center; height: 16px; }
.ticks.dense { gap: 0; }
.ticks i { flex: 1; height: 8px; border-radius: 2px; background: var(--solid); }
.ticks i.here { min-width: 4px; height: 16px; outline: 2px solid var(--foreground); outline-offset: -2px; }

.tally { display: flex; flex-wrap: wrap; gap: 0 0.9rem; margin: 0.4rem 0 0; font-size: 0.8rem; }
.tally strong { margin-right: auto; }
.tally span { color: var(--ink); }

.reading { flex: 1; min-height: 0; padding-block: 0.9rem 1.25rem; overflow: auto; }
.position { --gap: 0.4rem; flex-wrap: nowrap; margin-bottom: 0.5rem; }
.position > div { flex: 1; }
.position h2 { margin: 0; font: 600 1rem var(--font-sans); }

.last { display: flex; flex-wrap: wrap; gap: 0 0.5rem; max-width: none; margin: 0; padding-block: 0.4rem; font-size: 0.85rem; }
.last button { font-size: inherit; }

footer { display: grid; gap: 0.75rem; padding-block: 0.9rem 1.1rem; border-top: 1px solid var(--border); }
.verdicts { display: grid; grid-template-columns: repeat(4, 1fr); gap: 0.5rem; }
.verdicts button {
  height: 3rem;
  border: 1px solid color-mix(in srgb, var(--ink) 30%, transparent);
  background: var(--wash);
  color: var(--ink);
  font-size: 1rem;
  font-weight: 600;
}
.verdicts button:hover { border-color: var(--ink); }
.verdicts button[aria-pressed="true"] { box-shadow: inset 0 0 0 2px var(--ink); }

@container (width < 34rem) {
  .tally { gap: 0 0.5rem; font-size: 0.7rem; }
  .verdicts { gap: 0.3rem; }
  .verdicts button { padding-inline: 0; font-size: 0.8rem; }
  .verdicts :global(kbd) { display: none; }
}

.cleared { display: grid; flex: 1; gap: 0.75rem; place-content: center; justify-items: center; text-align: center; }
.cleared > :global(svg) { width: 3rem; height: 3rem; color: var(--success); }
.cleared h2 { font: 700 1.75rem var(--font-serif); }

@media (prefers-reduced-motion: no-preference) {
  .reading { animation: arrive 160ms ease-out; }
}

@keyframes arrive {
  from { opacity: 0.4; translate: 0 6px; }
}
