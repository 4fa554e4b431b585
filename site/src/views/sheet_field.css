.sheet-help {
  display: flex;
  flex-wrap: wrap;
  align-items: start;
  justify-content: space-between;
  gap: 0.5rem 1rem;
  margin-top: -0.5rem;
}

.sheet-help small { flex: 1 1 20rem; }
.sheet-help :global(button) { flex: none; }
