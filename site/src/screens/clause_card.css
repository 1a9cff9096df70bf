article { --gap: 0.75rem; }
.paper { display: grid; gap: 0.5rem; padding: clamp(1rem, 3vw, 1.75rem); overflow-wrap: anywhere; }
.paper > * { margin-block: 0; }
.lead-in { color: var(--muted-foreground); font-size: 1.12rem; }

blockquote {
  padding: 0;
  border: 0;
  color: var(--foreground);
  font-size: clamp(1.2rem, 2.1vw, 1.55rem);
  line-height: 1.4;
}

/* An elbow joins each item to the line that introduces it. */
.nested { position: relative; padding-left: 0.5rem; }
.nested::before {
  content: "";
  position: absolute;
  inset: -0.3rem auto auto -0.8rem;
  width: 0.85rem;
  height: calc(0.3rem + 0.72em);
  border: solid var(--input);
  border-width: 0 0 1.5px 1.5px;
  border-bottom-left-radius: 6px;
}

.why { margin: 0; font-size: 0.85rem; }

.cited { padding: 0.75rem 1rem; border: 1px solid var(--border); border-radius: var(--radius); background: var(--card); }
.cited h3 { display: flex; gap: 0.4rem; align-items: center; margin: 0 0 0.4rem; color: var(--primary-text); font: 600 0.85rem var(--font-sans); }
.scroller { max-height: 16rem; overflow: auto; }
