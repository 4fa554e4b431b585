.stale { display: flex; align-items: start; justify-content: space-between; gap: 1rem; }
.stale button { flex: none; }

.counting { display: grid; gap: 0.2rem; }
.row { column-gap: 1.5rem; }
.reasons { display: block; }

.preview { padding: 0.75rem 1rem; border-radius: 10px; background: var(--paper); }
.preview p, .stale p { margin: 0; }
.preview h3 { margin: 0.6rem 0 0.1rem; font-size: 0.875rem; }
.totals { font-weight: 600; }
.crossing { display: flex; align-items: center; gap: 0.4rem; font-weight: 500; }

ul { margin: 0; padding: 0; list-style: none; font-size: 0.875rem; overflow-wrap: anywhere; }
li { margin: 0; }
.new-minutes { columns: 11rem; }
.longer, .added, .lowered { max-height: 8rem; overflow-y: auto; }
