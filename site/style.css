@import "stet/look";

@palette { color: #1f4e6b; gray: warm }

:root {
  --font-serif: Charter, "Iowan Old Style", "Sitka Text", Cambria, Georgia, "Liberation Serif", serif;
  --font-heading: var(--font-serif);
  --radius: 8px;
  --desk: light-dark(#f6f3ec, #0f0e0d);
  --highlighter: light-dark(#ffe98a, #5e4f0e);
}

html, body { background: var(--desk); }
.shell > header { padding-inline: 1rem; background: var(--card); }
.shell { background: none; }

/* Each verdict has a highlighter's color: a wash to go behind text, and an ink to write in. */
[data-state] { --wash: transparent; --ink: var(--muted-foreground); --solid: var(--ink); }
[data-state="open"] {
  --wash: light-dark(#fff1b3, #4a3f10);
  --ink: light-dark(#7a5b00, #f0d264);
  --solid: light-dark(#f0cf52, #a88a1c);
}
[data-state="mandatory"] { --wash: light-dark(#ffdcd3, #54241b); --ink: light-dark(#b03018, #ff9f8a); }
[data-state="scored"] { --wash: light-dark(#d5e9fb, #173a57); --ink: light-dark(#175f9e, #8cc5f7); }
[data-state="background"] { --wash: light-dark(#ebe8e1, #33312d); --ink: light-dark(#66625a, #b3aea4); }
[data-state="repeat"] { --wash: light-dark(#e9defa, #3b2a59); --ink: light-dark(#6b41b3, #c6aaf5); }

.badge[data-state] { border-color: transparent; background: var(--wash); color: var(--ink); }

mark { border-radius: 0.15em; background: var(--highlighter); color: inherit; }

/* The client's own words are always in a serif, so that they can't be taken for the page's. */
.paper, .quote { font-family: var(--font-serif); overflow-wrap: anywhere; }
.paper {
  border-radius: 4px;
  background: var(--card);
  box-shadow: 0 0 0 1px var(--border), 0 8px 24px -12px #0004;
  font-size: 1.06rem;
  line-height: 1.55;
}

.document-field {
  width: 100%;
  height: 13rem;
  max-height: none;
  padding: 1rem 1.25rem;
  background: var(--card);
  font: 1.05rem/1.5 var(--font-serif);
  field-sizing: fixed;
}

/* A line of advice about a clause, with an icon before it and perhaps a button after. */
.note {
  display: flex;
  gap: 0.6rem;
  align-items: center;
  max-width: none;
  padding: 0.55rem 1rem;
  border-radius: var(--radius);
  background: var(--wash, var(--secondary));
}
.note > span { flex: 1; }
.note > button { flex: none; background: var(--card); }
.note q { font-size: 1.1em; }
.note > svg { flex: none; color: var(--ink, var(--muted-foreground)); }

.clause-link { font: 600 0.85rem var(--font-sans); }

/* A table lies on the desk as a sheet of its own. */
.sheet-table {
  --background: var(--card);
  --row-background: var(--card);
  margin-inline: 0;
  padding-inline: 1.25rem;
  border-radius: 4px;
  background: var(--card);
  box-shadow: 0 0 0 1px var(--border);
}
