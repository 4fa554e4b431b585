.list-head {
  display: flex;
  flex-wrap: wrap;
  align-items: end;
  justify-content: space-between;
  gap: 0.5rem 1rem;
  margin: 1.1rem 0 0.65rem 0.25rem;
}

.list-head h2 { margin: 0; font-size: 1rem; }
.finder { display: flex; flex-wrap: wrap; gap: 0.5rem; }
.finder :is(input, select) { width: 13rem; background-color: var(--card); }

.legend {
  display: flex;
  flex-wrap: wrap;
  gap: 0 1rem;
  margin: 0;
  color: var(--muted-foreground);
  font-size: 0.8rem;
}

.legend span { display: inline-flex; align-items: center; gap: 0.35em; }
.swatch { width: 1.1em; height: 0.8em; border-radius: 3px; }
.swatch.lower { background: var(--good); opacity: 0.4; }
.swatch.higher { background: var(--bad); opacity: 0.22; }

.destination { margin-bottom: 1rem; padding-bottom: 0.5rem; }

.destination header {
  display: flex;
  flex-wrap: wrap;
  align-items: baseline;
  gap: 0.25rem 1rem;
  padding-bottom: 0.5rem;
}

.destination h3 { margin: 0; font-size: 1.05rem; overflow-wrap: anywhere; }
.destination p { max-width: none; margin: 0; font-size: 0.875rem; }
.code { font-weight: 400; color: var(--muted-foreground); }

.partner {
  display: flex;
  align-items: center;
  gap: 0.5rem;
  margin-left: auto;
  color: var(--muted-foreground);
  font-size: 0.8rem;
  font-weight: 400;
  white-space: nowrap;
}

.partner select {
  width: auto;
  max-width: 12rem;
  height: 1.8rem;
  min-height: 0;
  padding-block: 0;
  border-color: var(--border);
  font-size: inherit;
}

.unrated, .breakout { padding: 0.5rem 0 0.25rem; border-top: 1px solid var(--track); }
.breakout { display: flex; gap: 0.45rem; }
.breakout :global(svg) { flex: none; margin-top: 0.25em; }

@media (width < 640px) {
  .finder, .finder :is(input, select) { width: 100%; }
}
