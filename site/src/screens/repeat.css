.picker { width: min(42rem, 100% - 2rem); max-width: none; }
.picker > .quote { padding: 0.6rem 0.9rem; border-radius: var(--radius); background: var(--muted); font-size: 1.1rem; }
.picker :global(input) { width: 100%; }
.picker :global([role="listbox"]) { grid-auto-rows: max-content; height: min(20rem, 40dvh); overflow: auto; }
.picker :global([role="option"]) { padding-block: 0.35rem; }

.option { display: grid; grid-template-columns: 4.5rem 1fr; gap: 0.5rem; align-items: baseline; white-space: normal; }
.option b { font-size: 0.8rem; }
.option .quote { font-size: 1rem; }
