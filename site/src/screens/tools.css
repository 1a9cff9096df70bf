.tools { --gap: 0; flex-wrap: nowrap; }
