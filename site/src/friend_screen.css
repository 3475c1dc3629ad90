.facts { display: flex; flex-wrap: wrap; gap: 0.4rem 1.1rem; align-items: center; overflow-wrap: anywhere; }

.history { display: grid; gap: 1.4rem; }
.years { --weeks: 53; display: grid; grid-template-columns: auto minmax(0, 1fr); gap: 0.6rem 0.8rem; align-items: center; }
.year { color: var(--muted-foreground); font-size: 0.85rem; font-variant-numeric: tabular-nums; }
