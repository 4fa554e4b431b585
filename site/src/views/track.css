/* From the top, a track has a row for flags, the graph, and the rail that the thumb runs on. */
.track { position: relative; height: 72px; --thumb: 18px; }

.graph { position: absolute; inset: 21px 0 20px; }
.graph svg { position: absolute; width: 100%; height: 100%; overflow: visible; }
.higher { fill: var(--bad); opacity: 0.13; clip-path: inset(0 0 calc(100% - var(--level))); }
.lower { fill: var(--good); opacity: 0.32; clip-path: inset(var(--level) 0 0); }

polyline {
  fill: none;
  stroke: var(--muted-foreground);
  stroke-width: 1.25;
  stroke-linejoin: round;
  vector-effect: non-scaling-stroke;
}

.here { position: absolute; width: 7px; height: 7px; margin: -3.5px; border-radius: 50%; background: var(--foreground); }

.rail { position: absolute; inset: auto 0 6px; height: 6px; border-radius: 3px; background: var(--track); }
.rail div { height: 100%; border-radius: inherit; background: var(--tint); }

/* The browser's own slider lies over the drawing. It overhangs by half a thumb at each end, so that
   the middle of the thumb lines up with the graph. */
input {
  position: absolute;
  inset: 0 calc(var(--thumb) / -2);
  width: calc(100% + var(--thumb));
  max-width: none;
  height: 100%;
  margin: 0;
  padding: calc(72px - var(--thumb)) 0 0;
  appearance: none;
  background: none;
  outline: none;
  cursor: pointer;
  touch-action: pan-y;
}

input::-webkit-slider-runnable-track { height: var(--thumb); background: none; }
input::-moz-range-track { background: none; }

input::-webkit-slider-thumb {
  appearance: none;
  width: var(--thumb);
  height: var(--thumb);
  margin: 0;
  border: 3px solid var(--tint);
  border-radius: 50%;
  background: var(--card);
  cursor: grab;
}

input::-moz-range-thumb {
  box-sizing: border-box;
  width: var(--thumb);
  height: var(--thumb);
  border: 3px solid var(--tint);
  border-radius: 50%;
  background: var(--card);
}

input:focus-visible::-webkit-slider-thumb { box-shadow: 0 0 0 2px var(--card), 0 0 0 4px var(--ring); }
input:focus-visible::-moz-range-thumb { box-shadow: 0 0 0 2px var(--card), 0 0 0 4px var(--ring); }

.cliff { position: absolute; inset: 0; pointer-events: none; }

.cliff::before {
  content: "";
  position: absolute;
  inset: calc(var(--level) * 19px + 9px) auto 14px var(--at);
  margin-left: -0.5px;
  border-left: 1px dashed var(--tint);
}

/* A flag shifts left by as much of its width as it is along the track, so it never sticks out. */
.cliff button {
  position: absolute;
  top: calc(var(--level) * 19px);
  left: var(--at);
  translate: calc(var(--at) * -1);
  z-index: 1;
  display: flex;
  align-items: center;
  gap: 0.25em;
  width: auto;
  max-width: 24%;
  height: 18px;
  min-height: 0;
  padding: 0 0.45em;
  border-radius: 5px;
  background: color-mix(in srgb, var(--tint) 16%, var(--card));
  color: color-mix(in srgb, var(--tint) 70%, var(--foreground));
  font-size: 0.74rem;
  font-weight: 600;
  pointer-events: auto;
}

.cliff button:hover { background: var(--tint); color: var(--card); }
.cliff button span { overflow: hidden; text-overflow: ellipsis; white-space: nowrap; }
.cliff button :global(svg) { flex: none; }
