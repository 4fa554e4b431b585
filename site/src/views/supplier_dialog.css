textarea {
  field-sizing: fixed;
  height: 9rem;
  font-family: ui-monospace, monospace;
  font-size: 0.875rem;
  white-space: pre;
}

.rates-help {
  display: flex;
  align-items: start;
  justify-content: space-between;
  gap: 1rem;
  margin-top: -0.5rem;
}

.rates-help :global(button) { flex: none; }
legend span { font-weight: 400; }
