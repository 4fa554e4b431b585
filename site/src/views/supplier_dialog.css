.rates { --code-min-height: 9rem; --code-max-height: 9rem; }

.rates-help {
  display: flex;
  align-items: start;
  justify-content: space-between;
  gap: 1rem;
  margin-top: -0.5rem;
}

.rates-help :global(button) { flex: none; }
legend span { font-weight: 400; }
