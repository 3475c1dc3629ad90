.sample {
  display: flex;
  flex-wrap: wrap;
  gap: 0.5rem 1rem;
  align-items: center;
  justify-content: space-between;
  padding: 0.5rem 0.5rem 0.5rem 1rem;
  border-radius: var(--radius);
  background: color-mix(in srgb, var(--pine) 55%, transparent);
  font-size: 0.9rem;
}

.sample p { flex: 1 1 10rem; }
.sample > button { background: var(--card); }

.steps { display: grid; gap: 1rem; margin: 0; padding: 1.5rem; list-style: none; }
li { display: grid; grid-template-columns: auto 1fr; gap: 0.75rem; margin: 0; }
li :global(svg) { margin-top: 0.2rem; color: var(--present); }
.done { color: var(--muted-foreground); }

@media (max-width: 40rem) {
  .sample { font-size: 0.8rem; line-height: 1.3; }
}

@media print {
  .sample button { display: none; }
}
