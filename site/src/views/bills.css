/* The bills stay in view while the sliders scroll past. */
.bills {
  position: sticky;
  top: var(--bar-height);
  display: flex;
  flex-direction: column;
  max-height: calc(100dvh - var(--bar-height) - 0.75rem);
  overflow: hidden;
  background: var(--card);
  border: 1px solid var(--border);
  border-radius: 14px;
}

.total {
  padding: 1rem 1.15rem;
  background: var(--ink);
  color: #f4f7fa;
  --good: #6fe3ad;
  --bad: #ff9d8f;
}

.total h2 { margin: 0; font-size: 0.85rem; font-weight: 500; color: #b4c2d1; }

.grand-total {
  margin: 0 0 0.5rem;
  font-size: 2.15rem;
  font-weight: 700;
  line-height: 1.2;
  letter-spacing: -0.02em;
}

.total dl { display: grid; gap: 0.1rem; margin: 0; font-size: 0.875rem; }
.total dl div { display: flex; justify-content: space-between; gap: 1rem; }
.total dt { color: #b4c2d1; font-weight: 400; }
.total dd { margin: 0; font-weight: 600; }

.by-supplier { overflow-y: auto; scrollbar-width: thin; }
.bill { display: grid; gap: 0.3rem; padding: 0.75rem 1.15rem; }
.bill + .bill { border-top: 1px solid var(--border); }
.bill header { display: flex; justify-content: space-between; align-items: baseline; gap: 1rem; }
.bill h3 { margin: 0; font-size: 0.95rem; }
.bill p { margin: 0; font-size: 0.8rem; line-height: 1.35; }
.volume { color: var(--muted-foreground); }

/* There's room for two lines, so the bills below don't jump while a slider moves. */
.standing { display: flex; gap: 0.4rem; min-height: 2.7em; font-weight: 500; }
.standing :global(svg) { flex: none; margin-top: 0.15em; }

.gauge {
  position: relative;
  height: 10px;
  margin: 2px 0;
  border-radius: 5px;
  background: var(--track);
}

.gauge div { position: absolute; inset-block: 0; border-radius: 5px; }
.gauge .sent { background: var(--tint); }

.gauge .planned {
  background: repeating-linear-gradient(
    120deg,
    color-mix(in srgb, var(--tint) 60%, var(--card)) 0 3px,
    color-mix(in srgb, var(--tint) 30%, var(--card)) 3px 6px
  );
}

.gauge .notch { inset-block: -4px; width: 2px; margin-left: -1px; background: var(--foreground); }

/* A promise's notch rises to its flag and a discount's hangs to its sign, so neither hides the other. */
.notch :global(svg) { position: absolute; width: 12px; height: 12px; stroke-width: 2.5; }
.gauge .promise { bottom: 0; }
.gauge .discount { top: 0; background: repeating-linear-gradient(var(--foreground) 0 2px, var(--card) 0 4px); }
.promise :global(svg) { bottom: calc(100% - 2px); left: -1px; fill: currentColor; }
.discount :global(svg) { top: 100%; left: -5px; }
.gauge:has(.promise) { margin-top: 10px; }
.gauge:has(.discount) { margin-bottom: 12px; }

/* On a narrow screen only the total stays in view, and the suppliers' bills are a row to swipe. */
@media (width < 860px) {
  .bills { display: contents; }
  .total { position: sticky; top: 0; z-index: 3; margin-inline: -0.75rem; padding: 0.5rem 0.9rem; }
  .total h2 { float: left; margin-top: 0.55rem; }
  .grand-total { margin-bottom: 0.1rem; font-size: 1.5rem; text-align: right; }
  .total dl { display: flex; justify-content: space-between; font-size: 0.78rem; }
  .total dl div { display: block; line-height: 1.3; }
  .detail { display: none; }

  .by-supplier { display: flex; gap: 0.6rem; overflow-x: auto; }
  .by-supplier:empty { display: none; }

  .bill {
    flex: 0 0 18.5rem;
    align-content: start;
    border: 1px solid var(--border);
    border-radius: 14px;
    background: var(--card);
  }
}
