.owners { display: flex; flex-wrap: wrap; gap: 0.4rem; align-items: center; }
.owners > span { margin-right: 0.2rem; }

button { padding-inline: 0.25rem 0.75rem; border: 1px solid var(--border); border-radius: 2rem; background: var(--card); }
button :global(.avatar) { width: 1.5rem; height: 1.5rem; font-size: 0.65rem; }
button[aria-pressed="true"] { border-color: var(--primary); background: var(--primary); color: var(--primary-foreground); }

input { width: 8.5rem; border-style: dashed; border-radius: 2rem; background: none; }

@container (width < 34rem) {
  .owners { flex-wrap: nowrap; overflow-x: auto; }
  .owners > * { flex: none; }
  button { padding-left: 0.75rem; }
  button :global(.avatar) { display: none; }
  input { width: 7rem; }
}
