.changes { margin: 0; padding: 0.25rem 1.5rem; list-style: none; }
.change { display: grid; gap: 0.25rem; margin: 0; padding-block: 0.9rem; }
.change + .change { border-top: 1px solid var(--border); }
.change .row, .change small { font: 0.85rem var(--font-sans); }
.change p { margin: 0; }

.reopened { display: grid; gap: 0.5rem; padding: 0.75rem 1rem; border-radius: var(--radius); background: var(--wash); }
.reopened h3 { display: flex; gap: 0.5rem; align-items: center; margin: 0; font: 600 0.9rem var(--font-sans); }
.difference { padding: 0.5rem 0.75rem; border-radius: 4px; background: var(--card); }
.difference h4 { margin: 0; color: var(--muted-foreground); font: 600 0.75rem var(--font-sans); }

.redline { font-size: 1.05rem; }

/* The label beside each change says what the comparison's own count and notes would. */
.redline :global(.prose-toolbar), .redline :global(.prose-note) { display: none; }
.redline :global(.prose-row) { margin: 0; padding: 0; background: none; }
