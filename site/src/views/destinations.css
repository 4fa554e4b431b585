.destination { margin-bottom: 1rem; padding-bottom: 0.5rem; }
.destination header { display: flex; flex-wrap: wrap; align-items: baseline; gap: 0.25rem 1rem; padding-bottom: 0.5rem; }
.destination h3 { margin: 0; font-size: 1.05rem; overflow-wrap: anywhere; }
.destination p { margin: 0; font-size: 0.875rem; }
.code { font-weight: 400; color: var(--muted-foreground); }

.share {
  display: grid;
  grid-template-columns: 9.5rem minmax(0, 1fr) 7rem;
  align-items: center;
  gap: 0 1.5rem;
  padding: 0.4rem 0;
  border-top: 1px solid var(--track);
}

.route, .amount { display: grid; line-height: 1.3; }
.route small, .amount small { color: var(--muted-foreground); font-size: 0.78rem; }
.amount { gap: 0.2rem; text-align: right; }
.amount input { width: 100%; min-width: 0; text-align: right; }
.fixed { grid-column: 2 / -1; }
.unrated { padding: 0.5rem 0 0.25rem; border-top: 1px solid var(--track); }
