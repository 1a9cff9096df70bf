main { max-width: 80rem; }

main :global(.checklist td) { vertical-align: baseline; white-space: normal; }

.requirement { display: grid; gap: 0.1rem; white-space: normal; }
.requirement p { margin: 0; font-size: 0.92rem; }
.requirement .exact { font-size: 1.05rem; }
.requirement small { color: var(--warning); }

select { width: 100%; border-color: var(--border); }
.unowned { border-style: dashed; color: var(--muted-foreground); }

@media (width >= 48rem) {
  main :global(.checklist td) { padding-block: 0.7rem; }
}

@media print {
  .actions { display: none; }
}
