.source {
  height: 100%;
  padding: 1.25rem max(1.5rem, (100% - 42rem) / 2) 3rem;
  overflow: auto;
  border-radius: 0;
  box-shadow: none;
  font-size: 1rem;
  line-height: 1.6;
}

p { margin-block: 0; padding-block: 0.2rem; }
p[data-role="heading"] { padding-top: 0.9rem; }
p[data-role="page_mark"], small { color: var(--muted-foreground); font-size: 0.8rem; }
small { display: block; padding-top: 0.4rem; }
.heading { font-weight: 700; }
.notice-name {
  display: block;
  margin-block: 1.25rem 0.6rem;
  padding-top: 0.75rem;
  border-top: 1px solid var(--input);
  color: var(--primary-text);
  font: 600 0.9rem var(--font-sans);
}

span {
  padding: 0.1em 0.15em;
  border-radius: 2px;
  background: var(--wash);
  box-decoration-break: clone;
  -webkit-box-decoration-break: clone;
  cursor: pointer;
}

span:hover { box-shadow: 0 1px 0 var(--input); }
span[aria-current="true"] { box-shadow: 0 0 0 2px var(--foreground); }
