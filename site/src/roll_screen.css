.heading { flex-wrap: nowrap; }
.heading .row { flex-wrap: nowrap; }

.tools { display: flex; flex-wrap: wrap; gap: 0.6rem; }
.tools input { flex: 1 1 10rem; width: auto; max-width: 22rem; }

.roll { columns: 15rem; column-gap: 0.6rem; padding: 0; list-style: none; }
.roll li { margin: 0; padding-bottom: 0.5rem; break-inside: avoid; }

.roll label {
  display: flex;
  gap: 0.75rem;
  align-items: center;
  min-height: 3rem;
  padding: 0.4rem 0.9rem;
  border: 1px solid var(--border);
  border-radius: var(--radius);
  background: var(--card);
  cursor: pointer;
  user-select: none;
}

.roll label:hover { border-color: var(--present); }
.roll label:has(:checked) { border-color: var(--present); background: color-mix(in srgb, var(--present) 14%, var(--card)); }
.roll input { flex: none; margin: 0; scroll-margin-bottom: 10rem; }
.roll span { flex: 1; overflow-wrap: anywhere; }

.progress {
  position: sticky;
  bottom: 1rem;
  display: flex;
  gap: 1rem;
  align-items: center;
  padding: 0.75rem 1.1rem;
  border-radius: var(--radius);
  background: var(--pine);
  box-shadow: 0 0 0 0.5rem var(--plaster), 0 1rem 0 0.5rem var(--plaster);
}

.progress p { display: grid; flex: 1; }
.progress a { background: var(--card); }

/* On a phone the navigation is along the bottom, and this has to stay above it. */
@media (max-width: 48rem) {
  .progress { bottom: 4rem; padding: 0.5rem 0.8rem; }
  .progress small { font-size: 0.78rem; line-height: 1.25; }
  h1 { font-size: 1.35rem; }
}
