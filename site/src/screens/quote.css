.passage { display: grid; gap: 0.2rem; font-size: 1rem; }
.passage p { margin-block: 0; }
.heading { font-weight: 700; }
