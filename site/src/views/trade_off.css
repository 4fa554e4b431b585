.trade-off { display: flex; flex-direction: column; gap: 0.5rem; min-height: 17rem; }
p { margin: 0; }

h2 {
  display: flex;
  flex-wrap: wrap;
  align-items: baseline;
  justify-content: space-between;
  gap: 0 0.75rem;
}

h2 small {
  color: var(--muted-foreground);
  font-size: 0.78rem;
  font-weight: 400;
  letter-spacing: 0;
}

.verdict { font-size: 0.83rem; }
.row { --gap: 0.4rem; }

.chart {
  flex: 1;
  display: grid;
  grid-template: minmax(6.5rem, 1fr) auto / auto minmax(0, 1fr);
  gap: 0.6rem 0.9rem;
  padding: 0.9rem 0.6rem 0 0;
  color: var(--muted-foreground);
  font-size: 0.75rem;
}

.y-axis, .x-axis { display: flex; justify-content: space-between; line-height: 1; }
.y-axis { flex-direction: column; margin-block: -0.5em; text-align: right; }
.x-axis { grid-column: 2; margin-inline: -0.6em; }

.plot { position: relative; border-block: 1px solid var(--track); }
.plot svg { position: absolute; width: 100%; height: 100%; overflow: visible; }

polyline {
  fill: none;
  stroke: var(--primary-text);
  stroke-width: 1.5;
  opacity: 0.45;
  vector-effect: non-scaling-stroke;
}

/* A dot is drawn small, inside a button that's large enough to press. */
.choice {
  position: absolute;
  translate: -50% -50%;
  width: 22px;
  height: 22px;
  min-height: 0;
  padding: 0;
  border-radius: 50%;
  background: radial-gradient(circle, var(--primary-text) var(--dot, 4px), transparent calc(var(--dot, 4px) + 1px));
}

.choice:hover, .choice:focus-visible { --dot: 6px; }

.now {
  position: absolute;
  translate: -50% -50%;
  width: 17px;
  height: 17px;
  border: 2.5px solid var(--foreground);
  border-radius: 50%;
  pointer-events: none;
}

.now span {
  position: absolute;
  bottom: 100%;
  left: var(--along);
  translate: calc(var(--along) * -1) -2px;
  color: var(--foreground);
  font-weight: 600;
  white-space: nowrap;
}
