main { max-width: 58rem; }

article { margin-bottom: 1rem; padding: 1.1rem 1.5rem 0.9rem; }
h2 { margin: 0 0 0.3rem; color: var(--muted-foreground); font: 600 0.8rem var(--font-sans); }
ul { margin: 0; padding: 0; list-style: none; }

li { display: flex; gap: 1rem; align-items: baseline; margin: 0; padding-block: 0.25rem; }
li p { flex: 1; margin-block: 0; }
li span { background: var(--wash); }
.heading { font-weight: 700; }
li button { flex: none; font-family: var(--font-sans); }
li:hover button { color: var(--foreground); }

label { max-width: none; margin-top: 0.5rem; padding-top: 0.7rem; border-top: 1px solid var(--border); font-family: var(--font-sans); font-size: 0.875rem; }

.swept { background: none; box-shadow: 0 0 0 1px var(--border); color: var(--muted-foreground); }

@media (width < 34rem) {
  article { padding-inline: 1rem; }
  li { flex-direction: column; gap: 0; }
  li button { align-self: end; }
}
