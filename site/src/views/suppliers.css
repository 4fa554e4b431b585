ul {
  display: grid;
  grid-template-columns: repeat(auto-fill, minmax(min(20rem, 100%), 1fr));
  gap: 0.75rem;
  margin: 0;
  padding: 0;
  list-style: none;
  outline: none;
}

.supplier {
  margin: 0;
  padding: 0.5rem 0.6rem 0.75rem 0.9rem;
  border-radius: 10px;
  background: color-mix(in srgb, var(--tint) 7%, var(--card));
}

.supplier header { display: flex; align-items: center; }
.supplier h3 { flex: 1; margin: 0; font-size: 1rem; }

.supplier p {
  display: flex;
  gap: 0.45rem;
  margin: 0.15rem 0 0;
  font-size: 0.875rem;
  line-height: 1.4;
}

.supplier p :global(svg) { flex: none; margin-top: 0.2em; color: var(--tint); }
