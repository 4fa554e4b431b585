/* From the top, a track has a row for flags, the graph, and the rail that the thumb runs on. */
.track { position: relative; height: 72px; --thumb: 16px; }

.graph { position: absolute; inset: 21px 0 20px; }
.graph svg { position: absolute; width: 100%; height: 100%; overflow: visible; }
.higher { fill: var(--bad); opacity: 0.13; clip-path: inset(0 0 calc(100% - var(--level))); }
.lower { fill: var(--good); opacity: 0.32; clip-path: inset(var(--level) 0 0); }

polyline {
  fill: none;
  stroke: var(--muted-foreground);
  stroke-width: 1.25;
  stroke-linejoin: round;
  vector-effect: non-scaling-stroke;
}

.here, .best {
  position: absolute;
  left: var(--filled);
  width: 6px;
  height: 6px;
  margin: -3px;
  border-radius: 50%;
  background: var(--foreground);
}

.best { width: 8px; height: 8px; margin: -4px; background: var(--good); }

/* The browser's own slider lies unseen over the drawing. It overhangs by half a thumb at each end,
   so that its values line up with the graph, and is padded so that its thumb is on the rail. */
input {
  position: absolute;
  inset: 0 calc(var(--thumb) / -2);
  width: calc(100% + var(--thumb));
  max-width: none;
  height: 100%;
  margin: 0;
  padding: 52px 0 0;
  opacity: 0;
  cursor: ew-resize;
  touch-action: pan-y;
}

.rail {
  position: absolute;
  inset: auto 0 5px;
  height: 6px;
  border-radius: 3px;
  background: linear-gradient(to right, var(--tint) var(--filled), var(--track) 0);
  pointer-events: none;
}

.rail::after {
  content: "";
  position: absolute;
  top: 50%;
  left: var(--filled);
  translate: -50% -50%;
  box-sizing: border-box;
  width: var(--thumb);
  height: var(--thumb);
  border: 3px solid var(--tint);
  border-radius: 50%;
  background: var(--card);
}

input:hover + .rail::after {
  box-shadow: 0 0 0 4px color-mix(in srgb, var(--tint) 22%, transparent);
}

input:focus-visible + .rail::after { outline: 2px solid var(--ring); outline-offset: 2px; }

.cliff { position: absolute; inset: 0; pointer-events: none; }

.cliff::before {
  content: "";
  position: absolute;
  inset: calc(var(--level) * 19px + 9px) auto 14px var(--at);
  margin-left: -0.5px;
  border-left: 1px dashed var(--tint);
}

/* A flag shifts left by as much of its width as it is along the track, so it never sticks out. */
.cliff > :global(button) {
  position: absolute;
  top: calc(var(--level) * 19px);
  left: var(--at);
  translate: calc(var(--at) * -1);
  z-index: 1;
  display: flex;
  align-items: center;
  gap: 0.25em;
  width: auto;
  max-width: 24%;
  height: 18px;
  min-height: 0;
  padding: 0 0.45em;
  border-radius: 5px;
  background: color-mix(in srgb, var(--tint) 16%, var(--card));
  color: color-mix(in srgb, var(--tint) 70%, var(--foreground));
  font-size: 0.74rem;
  font-weight: 600;
  pointer-events: auto;
}

.cliff > :global(button:hover) { background: var(--tint); color: var(--card); }
.cliff span { overflow: hidden; text-overflow: ellipsis; white-space: nowrap; }
.cliff :global(svg) { flex: none; }

/* A flag that several cliffs share has no one supplier's color, and opens a menu of them. */
.cliff > :global(.shared) { --tint: var(--muted-foreground); }
.cliff :global(.floating-panel) { pointer-events: auto; }
.cliff :global([role="menuitem"]) { flex: none; height: auto; padding-block: 0.35rem; }
.cliff :global([role="menuitem"] svg) { color: var(--tint); }
.cliff .meaning { line-height: 1.3; white-space: normal; overflow-wrap: anywhere; }
.cliff small { display: block; }
