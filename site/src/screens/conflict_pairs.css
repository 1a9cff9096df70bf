.pair { --gap: 0.75rem; padding-bottom: 1.5rem; }
.pair h2 { display: flex; gap: 0.6rem; align-items: center; margin: 0; }

main:focus { outline: none; }
.dismiss-all { flex-wrap: wrap; }
.dismiss-all > span { min-width: 12rem; }

.sides { display: grid; grid-template-columns: 1fr auto 1fr; gap: 0.75rem; }
.versus { place-self: center; color: var(--destructive); font-size: 1.75rem; line-height: 1; }
.side { padding: 1rem 1.25rem; }
.side p { margin: 0.35rem 0 0; }
.overruled p { color: var(--muted-foreground); }
.overruled :global(mark) { background: none; text-decoration: line-through; }

.pair button { height: auto; min-height: 2.25rem; border: 1px solid var(--border); background: var(--card); white-space: normal; }
.pair button[aria-pressed="true"] { background: var(--primary); color: var(--primary-foreground); }

@media (width < 44rem) {
  .sides { grid-template-columns: 1fr; }
}
