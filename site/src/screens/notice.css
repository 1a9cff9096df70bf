h2 { margin-block: 0; outline: none; }
p { margin: 0; }
.summary { margin-bottom: 0.75rem; }
.lines { white-space: pre-wrap; }

.steps { margin: 0; padding: 0.25rem 1.5rem; list-style: none; }
.step { display: grid; gap: 0.5rem; margin: 0; padding-block: 0.9rem; }
.step + .step { border-top: 1px solid var(--border); }
.step label { display: flex; gap: 0.6rem; align-items: baseline; font: inherit; opacity: 1; }
.step input { flex: none; }
.refusal, .texts { margin-left: 1.6rem; }
.refusal { font: 0.9rem var(--font-sans); }

.texts { display: grid; grid-template-columns: repeat(auto-fit, minmax(min(14rem, 100%), 1fr)); gap: 0.5rem; }
.texts > div { padding: 0.5rem 0.75rem; border-radius: 4px; background: var(--desk); }
.texts h3 { margin: 0; color: var(--muted-foreground); font: 600 0.75rem var(--font-sans); }
.texts .lines { max-height: 14rem; overflow: auto; }
.unticked { opacity: 0.55; }

.record { display: grid; gap: 0.35rem; padding: 1rem 1.5rem; }
.record > div { display: flex; gap: 0.75rem; align-items: start; justify-content: space-between; padding-left: 0.75rem; border-left: 3px solid transparent; }
.record > .applied { border-color: var(--success); }
.record .badge { flex: none; font-family: var(--font-sans); }
