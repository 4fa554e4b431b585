.share {
  display: grid;
  grid-template-columns: 9.5rem minmax(0, 1fr) 7.5rem;
  align-items: center;
  gap: 0 1.5rem;
  padding: 0.4rem 0;
  border-top: 1px solid var(--track);
}

.route { display: grid; line-height: 1.3; }
.route small { color: var(--muted-foreground); font-size: 0.78rem; }
.fixed { grid-column: 2 / -1; margin: 0; font-size: 0.875rem; }

/* The saving has its row even when there's none, so the field stays put. */
.amount { display: grid; grid-template-rows: auto 1.25rem; gap: 0.2rem; align-self: end; }
.amount input { width: 100%; min-width: 0; text-align: right; }

.saving {
  justify-self: end;
  width: auto;
  min-height: 0;
  padding: 0;
  color: var(--good);
  font-size: 0.8rem;
  font-weight: 600;
  white-space: nowrap;
}

.saving:hover { text-decoration: underline; }

@media (width < 640px) {
  .share { grid-template-columns: minmax(0, 1fr) 7.5rem; padding-block: 0.6rem; }
  .share > :global(.track), .fixed { order: 1; grid-column: 1 / -1; }
  .share > :global(.track) { margin-inline: 8px; }
}
