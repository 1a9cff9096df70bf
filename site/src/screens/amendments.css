main { max-width: 58rem; }
.scope { align-items: end; }
.scope input { background-color: var(--card); }
.scope select { width: min(22rem, 100%); background-color: var(--card); }
h2 { margin-block: 0; outline: none; }
form { max-width: none; }
form :global(.document-field) { height: 18rem; }
