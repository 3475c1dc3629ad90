.sundays { display: grid; grid-template-columns: repeat(13, minmax(0, 1fr)); gap: 0.4%; }
.sunday { display: grid; grid-template-columns: minmax(0, 1fr); gap: 0.3rem; padding: 0.3rem 0; border-radius: 8px; text-align: center; }
.sunday:hover { background: var(--accent); }
.sunday[aria-pressed="true"] { background: var(--pine); }

.column { display: flex; flex-direction: column; align-items: center; justify-content: end; height: 4.5rem; }
b { font-size: 0.8rem; }
i { box-sizing: border-box; width: min(2rem, 62%); min-height: 3px; border-radius: 4px; }
small { font-size: 0.75rem; line-height: 1.2; }

.sunday-finished i { background: var(--present); }
.sunday-started i { border: 1.5px dashed var(--present); }
.sunday-canceled i { height: 70%; background: repeating-linear-gradient(135deg, var(--faint) 0 1px, transparent 1px 5px); }
.sunday-unrecorded i { height: 70%; border: 1px dotted var(--faint); }

@media (max-width: 48rem) {
  .column { height: 3.6rem; }
  small span { display: block; font-size: 0.62rem; }
}
