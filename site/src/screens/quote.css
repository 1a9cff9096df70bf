.passage { display: grid; gap: 0.2rem; font-size: 1rem; }
.passage p { margin-block: 0; }
.heading { font-weight: 700; }
/* A lead-in is muted already, so the color alone would not set a page break apart from it. */
.page-break { color: var(--muted-foreground); font-size: 0.8rem; font-weight: 400; opacity: 0.75; }
.line-break { display: inline-block; width: 0.25em; color: transparent; }
