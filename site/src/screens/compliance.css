main { max-width: 80rem; }

main :global(.checklist td) { vertical-align: baseline; white-space: normal; }

.requirement { display: grid; gap: 0.1rem; white-space: normal; }
.requirement p { margin: 0; font-size: 0.92rem; }
.requirement .exact { font-size: 1.05rem; }
.requirement small { color: var(--warning); }

select { width: 100%; border-color: var(--border); }
.unowned { border-style: dashed; color: var(--muted-foreground); }

.location { display: grid; gap: 0.2rem; outline: none; white-space: normal; }
.location input { width: 100%; min-width: 0; border-color: var(--border); text-overflow: ellipsis; }
.location input:placeholder-shown { border-style: dashed; }
.location small { color: var(--warning); }
.printed { display: none; white-space: pre-wrap; overflow-wrap: anywhere; }

@media (width >= 48rem) {
  main :global(.checklist td) { padding-block: 0.7rem; }
  /* The last cell would cut off the field's focus ring. */
  .location { padding-inline-end: 2px; }
}

/* At their usual widths, the other columns would leave the requirement no room. */
@media screen and (48rem <= width < 68rem) {
  main :global(.checklist table) { min-width: 0; }
  main :global(.checklist th) { width: calc(var(--width) * 0.72); }
  main :global(.checklist :is(th, td)) { padding-inline: 0.3rem; }
  .badge { margin-inline: -0.3rem; }
}

@media print {
  .actions, .location input { display: none; }
  .printed { display: block; min-width: 6rem; }
  .requirement { min-width: 10rem; }
  label { min-width: 4rem; white-space: nowrap; }

  /* A long word in a heading mustn't push the last column off the paper. */
  main :global(.checklist) { padding-inline: 0.65rem; }
  main :global(.clause-link) { display: block; min-width: 4.5rem; overflow-wrap: anywhere; }
  select { min-width: 6.5rem; }
}
