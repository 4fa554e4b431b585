.suggestions { display: flex; flex-direction: column; }
ul { margin: 0; padding: 0; list-style: none; outline: none; }

li {
  display: flex;
  align-items: center;
  justify-content: space-between;
  gap: 1rem;
  margin: 0;
  padding: 0.65rem 0;
}

li + li { border-top: 1px solid var(--track); }
p { margin: 0; overflow-wrap: anywhere; }

.receiver { color: color-mix(in srgb, var(--tint) 80%, var(--foreground)); }
.reason { margin-top: 0.15rem; font-size: 0.83rem; line-height: 1.4; }

.take {
  flex: none;
  border-color: transparent;
  background: color-mix(in srgb, var(--good) 13%, var(--card));
  color: var(--good);
  font-weight: 600;
}

.take:hover { background: var(--good); color: var(--card); }

.settled {
  display: grid;
  justify-items: center;
  gap: 0.5rem;
  margin-top: auto;
  padding: 1rem;
  max-width: none;
  text-align: center;
}

.settled :global(svg) { width: 2rem; height: 2rem; color: var(--good); }

footer { margin-top: auto; padding-top: 0.55rem; border-top: 1px solid var(--track); }
footer h3 { margin: 0 0 0.15rem; font-size: 0.83rem; }

footer dl {
  display: grid;
  grid-template-columns: repeat(auto-fit, minmax(6.5rem, 1fr));
  gap: 0.25rem;
  margin: 0;
  line-height: 1.3;
}

footer dl div { display: block; }
footer dt { color: var(--muted-foreground); font-size: 0.78rem; font-weight: 400; }
footer dd { margin: 0; font-weight: 600; }

@media (width < 640px) {
  li { flex-direction: column; align-items: start; gap: 0.5rem; }
}
