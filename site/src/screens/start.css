.start {
  display: grid;
  gap: 2.5rem;
  max-width: 66rem;
  margin-inline: auto;
  padding: clamp(1.5rem, 6vh, 4rem) 1.25rem;
}

header {
  display: grid;
  grid-template-columns: repeat(auto-fit, minmax(min(22rem, 100%), 1fr));
  gap: 2rem 3.5rem;
  align-items: center;
}

h1 { font-size: clamp(2.4rem, 6vw, 3.6rem); line-height: 1.08; }
h1 mark { padding-inline: 0.12em; }
header div p { margin-block: 1.25rem 1.5rem; color: var(--muted-foreground); font-size: 1.1rem; }

figure { display: grid; gap: 0.55rem; margin: 0; padding: 1.75rem 2rem; rotate: 1.2deg; }
figure b:not(:first-child) { margin-top: 0.6rem; }
figure u { text-decoration-thickness: 2px; text-underline-offset: 3px; }
.item { display: flex; flex-wrap: wrap; gap: 0 0.6rem; align-items: baseline; padding-left: 1rem; }
.item span { padding-inline: 0.2em; background: var(--wash); }
.item small { margin-left: auto; color: var(--ink); font: 600 0.75rem var(--font-sans); }
del { color: var(--destructive); }
ins { color: var(--success); font-weight: 600; }

form input { width: min(16rem, 100%); }
li a { font-weight: 600; }
