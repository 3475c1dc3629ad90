.room { display: grid; gap: 0.5rem; margin: 0; }
svg { width: 100%; height: auto; }
text { text-anchor: middle; text-rendering: geometricPrecision; user-select: none; }

.bench { stroke: var(--pine); stroke-width: 1; stroke-linecap: round; }
.count { fill: var(--foreground); font: 0.62px var(--font-heading); }
.day { fill: var(--muted-foreground); font-size: 0.34px; }

.seat { cursor: pointer; }
.seat text { font-size: 0.29px; font-weight: 600; }
.seat-present circle { fill: var(--present); }
.seat-present text { fill: var(--plaster); }
.seat-empty circle { fill: var(--plaster); }
.seat-empty text { fill: var(--muted-foreground); font-weight: 400; }
.seat-missed circle { fill: var(--missed-soft); stroke: var(--missed); stroke-width: 0.08; }
.seat-missed text { fill: var(--foreground); }

figcaption { display: flex; gap: 1.1rem; justify-content: center; color: var(--muted-foreground); font-size: 0.82rem; }
.key { display: flex; gap: 0.4rem; align-items: center; }
.key::before { content: ""; box-sizing: border-box; width: 0.8rem; height: 0.8rem; border-radius: 50%; }
.key-present::before { background: var(--present); }
.key-empty::before { border: 2px solid var(--pine); }
.key-missed::before { border: 2px solid var(--missed); background: var(--missed-soft); }
