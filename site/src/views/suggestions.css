ul { margin: 0; padding: 0; list-style: none; outline: none; }
li { display: flex; align-items: center; justify-content: space-between; gap: 1rem; margin: 0; padding: 0.65rem 0; }
li + li { border-top: 1px solid var(--track); }
p { margin: 0; overflow-wrap: anywhere; }

.receiver { color: color-mix(in srgb, var(--tint) 80%, var(--foreground)); }
.reason { margin-top: 0.15rem; font-size: 0.83rem; line-height: 1.4; }

.take {
  flex: none;
  border-color: transparent;
  background: color-mix(in srgb, var(--good) 13%, var(--card));
  color: var(--good);
  font-weight: 600;
}

.take:hover { background: var(--good); color: var(--card); }

.settled { display: grid; justify-items: center; gap: 0.5rem; padding: 2.5rem 1rem 1.5rem; text-align: center; }
.settled :global(svg) { width: 2rem; height: 2rem; color: var(--good); }

@media (width < 640px) {
  li { flex-direction: column; align-items: start; gap: 0.5rem; }
}
