main { max-width: 58rem; }

ol { display: grid; gap: 1.5rem; padding: clamp(1rem, 4vw, 2rem); list-style: none; }
li { display: grid; grid-template-columns: auto 1fr auto; gap: 0.75rem; align-items: baseline; margin: 0; }
.question { margin: 0; font-size: 1.15rem; white-space: pre-line; }
blockquote { margin: 0.5rem 0 0; padding-left: 0.9rem; border-left: 2px solid var(--border); color: var(--muted-foreground); font-size: 1rem; }

.field { position: relative; display: block; }
.field > :global(svg) { position: absolute; top: 0.7rem; left: 1rem; color: var(--muted-foreground); }
.field textarea { width: 100%; min-height: 0; padding: 0.55rem 1rem 0.55rem 2.6rem; background: var(--card); resize: none; }
.field textarea:placeholder-shown:not(:focus) { border-style: dashed; background: none; }
