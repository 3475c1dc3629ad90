.ribbon, .months {
  display: grid;
  grid-template-columns: repeat(var(--weeks, 52), minmax(0, 1fr));
  column-gap: var(--stroke-gap, 0.55%);
}

.ribbon { height: var(--stroke-height, 1.75rem); }
.months { color: var(--muted-foreground); font-size: 0.72rem; white-space: nowrap; }

/* Each mark has its own shape as well as its own color. The element is always the full height, so
   that a small mark is easy to point at. */
.stroke { display: grid; align-items: end; height: 100%; }
.stroke::before { content: ""; box-sizing: border-box; border-radius: 3px; }
.stroke-present::before { height: 100%; background: var(--present); }
.stroke-absent::before { height: 16%; min-height: 3px; background: var(--faint); }
.stroke-missed::before { height: 100%; border: 1.5px solid var(--missed); background: var(--missed-soft); }
.stroke-traveling::before { height: 50%; background: var(--away); }
.stroke-in_season::before { height: 50%; border: 1.5px solid var(--away); }
.stroke-canceled::before { height: 100%; background: repeating-linear-gradient(135deg, var(--faint) 0 1px, transparent 1px 4px); }
.stroke-unrecorded::before { height: 100%; border: 1px dotted var(--faint); }

.legend {
  display: flex;
  flex-wrap: wrap;
  gap: 0.4rem 1.1rem;
  padding: 0;
  color: var(--muted-foreground);
  font-size: 0.82rem;
  list-style: none;
}

.legend li { display: flex; gap: 0.4rem; align-items: center; margin: 0; }
.legend .stroke { width: 0.55rem; height: 1.1rem; }

@media (max-width: 40rem) {
  .months { font-size: 0.58rem; }
}
