.brand { min-width: 0; max-width: 17rem; font-family: var(--font-serif); font-size: 1.05rem; }
.brand span { overflow: hidden; text-overflow: ellipsis; white-space: nowrap; }

.count {
  min-width: 1.3rem;
  padding-inline: 0.35rem;
  border-radius: 1rem;
  background: var(--secondary);
  color: var(--foreground);
  font-size: 0.72rem;
  font-weight: 600;
  line-height: 1.2rem;
  text-align: center;
}

/* These count work that's still to do. */
.count:is([data-screen="queue"], [data-screen="conflicts"], [data-screen="sweep"]) {
  background: var(--highlighter);
}

/* The six screens need more room than the look's bar expects. */
@media (48rem <= width < 78rem) {
  nav a :global(svg) { display: none; }
}

@media (48rem <= width < 56rem) {
  .brand span { display: none; }
}

@media (width < 48rem) {
  nav a { position: relative; min-width: 0; padding-inline: 0; font-size: 0.62rem; }
  .count { position: absolute; top: 0.15rem; left: 56%; min-width: 1rem; padding-inline: 0.25rem; font-size: 0.62rem; line-height: 1rem; }
}
