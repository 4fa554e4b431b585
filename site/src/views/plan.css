.example-note {
  max-width: none;
  margin: 0 0 0.75rem;
  padding: 0 0.25rem;
  color: var(--muted-foreground);
  font-size: 0.875rem;
}

.guidance { display: grid; grid-template-columns: minmax(0, 4fr) minmax(0, 3fr); gap: 1rem; }

.first-steps {
  display: grid;
  justify-items: center;
  gap: 0.75rem;
  padding: 4rem 1.5rem;
  text-align: center;
}

.first-steps > :global(svg) { width: 2.5rem; height: 2.5rem; color: var(--primary-text); }
.first-steps p { max-width: 32rem; margin: 0 0 0.5rem; }
.first-steps .row { justify-content: center; }

@media (width < 1180px) {
  .guidance { grid-template-columns: minmax(0, 1fr); }
}
