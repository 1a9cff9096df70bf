main { max-width: 58rem; }
.scope { align-items: end; }
.scope select { width: min(22rem, 100%); background-color: var(--card); }
h2 { margin-block: 0; outline: none; }
