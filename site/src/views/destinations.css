.destination { margin-bottom: 1rem; padding-bottom: 0.5rem; }
.destination header { display: flex; flex-wrap: wrap; align-items: baseline; gap: 0.25rem 1rem; padding-bottom: 0.5rem; }
.destination h3 { margin: 0; font-size: 1.05rem; overflow-wrap: anywhere; }
.destination p { margin: 0; font-size: 0.875rem; }
.code { font-weight: 400; color: var(--muted-foreground); }

.share {
  display: grid;
  grid-template-columns: 9.5rem minmax(0, 1fr) 7.5rem;
  align-items: center;
  gap: 0 1.5rem;
  padding: 0.4rem 0;
  border-top: 1px solid var(--track);
}

.route { display: grid; line-height: 1.3; }
.route small { color: var(--muted-foreground); font-size: 0.78rem; }

/* The saving has its row even when there's none, so the field stays put. */
.amount { display: grid; grid-template-rows: auto 1.25rem; gap: 0.2rem; align-self: end; }
.amount input { width: 100%; min-width: 0; text-align: right; }
.fixed { grid-column: 2 / -1; }
.unrated, .breakout { padding: 0.5rem 0 0.25rem; border-top: 1px solid var(--track); }

.saving { justify-self: end; width: auto; min-height: 0; padding: 0; color: var(--good); font-size: 0.8rem; font-weight: 600; white-space: nowrap; }
.saving:hover { text-decoration: underline; }

.partner { display: flex; align-items: center; gap: 0.5rem; margin-left: auto; color: var(--muted-foreground); font-size: 0.8rem; font-weight: 400; white-space: nowrap; }
.partner select { width: auto; max-width: 12rem; height: 1.8rem; min-height: 0; padding-block: 0; border-color: var(--border); font-size: inherit; }
.breakout { display: flex; gap: 0.45rem; }
.breakout :global(svg) { flex: none; margin-top: 0.25em; }
