@import "stet/look";

@palette { color: #1d4f7c; gray: cool }

:root {
  --font-size: 15px;
  --bar-height: 3.75rem;
  --ink: light-dark(#12263a, #1b3149);
  --paper: light-dark(#f2f4f7, #0c1117);
  --track: light-dark(#e6eaef, #28323e);

  /* Green and red always mean money saved and lost, so no supplier has either. */
  --good: light-dark(#0a7546, #5fd6a0);
  --bad: light-dark(#bb3324, #ff9284);
}

html { background: var(--paper); scroll-padding-top: 5.5rem; }
body { background: none; font-variant-numeric: tabular-nums; }

.good { color: var(--good); }
.bad { color: var(--bad); }

.tint-0 { --tint: light-dark(#0b87a8, #45bfdd); }
.tint-1 { --tint: light-dark(#5550d6, #9a97ff); }
.tint-2 { --tint: light-dark(#c63f8e, #f283bf); }
.tint-3 { --tint: light-dark(#b97809, #e8b04a); }
:root, .tint-4 { --tint: light-dark(#5a6b80, #9fb0c5); }
.tint-5 { --tint: light-dark(#8a5638, #cf9a7a); }
.tint-6 { --tint: light-dark(#1f6fe0, #6aa8ff); }
.tint-7 { --tint: light-dark(#9437c9, #cf8cf5); }

/* A supplier's name has a dot of its color. */
.named { overflow-wrap: anywhere; }

.named::before {
  content: "";
  display: inline-block;
  width: 0.65em;
  height: 0.65em;
  margin-right: 0.45em;
  border-radius: 50%;
  background: var(--tint);
}

.panel {
  --background: var(--card);
  padding: 0.9rem 1.15rem;
  border: 1px solid var(--border);
  border-radius: 14px;
  background: var(--card);
}

.panel h2 { margin: 0; font-size: 1rem; }

/* The frame */

.top-bar {
  position: sticky;
  top: 0;
  z-index: 3;
  display: flex;
  align-items: center;
  gap: 0 2rem;
  min-height: var(--bar-height);
  max-width: 92rem;
  margin: 0 auto;
  padding: 0 1.5rem;
  background: var(--paper);
}

.top-bar h1 {
  display: flex;
  align-items: center;
  gap: 0.3em;
  margin: 0;
  font-size: 1.1rem;
  white-space: nowrap;
}

.top-bar h1 svg { margin-right: 0.25em; color: var(--primary-text); }
.top-bar h1 span { font-weight: 400; color: var(--muted-foreground); }
.top-bar [role="tablist"] { margin: 0; border: 0; box-shadow: none; }

.workspace {
  display: grid;
  grid-template-columns: 20rem minmax(0, 1fr);
  align-items: start;
  gap: 1.25rem;
  max-width: 92rem;
  margin: 0 auto;
  padding: 0 1.5rem 3rem;
}

.workspace > .alert { grid-column: 1 / -1; margin: 0; }
.screen { min-width: 0; margin: 0; padding: 0; }

.screen-head { display: flex; flex-wrap: wrap; align-items: center; gap: 0.6rem; }
.screen-head hgroup { flex: 1 1 18rem; margin: 0; }
.screen-head hgroup p { margin: 0.1rem 0 0; color: var(--muted-foreground); font-size: 0.85rem; }

@media (width < 860px) {
  .top-bar { position: static; flex-wrap: wrap; gap: 0 0.75rem; padding: 0.6rem 0.75rem 0.3rem; }
  .top-bar h1 { flex-basis: 100%; }

  .workspace {
    display: flex;
    flex-direction: column;
    align-items: stretch;
    gap: 0.75rem;
    padding-inline: 0.75rem;
  }
}

/* Forms */

.form-dialog { width: min(42rem, 100vw - 2rem); }
.form-dialog form { max-width: none; }
.form-dialog legend { font-weight: 600; }
.form-dialog footer { scroll-margin-bottom: 1.5rem; }

.fields {
  display: grid;
  grid-template-columns: repeat(auto-fit, minmax(8.5rem, 1fr));
  align-items: start;
  gap: 0.75rem;
}

.fields label { font-size: 0.875rem; }
.fields input { width: 100%; min-width: 0; }
