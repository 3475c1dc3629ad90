.explanation { display: grid; gap: 1.25rem; margin-top: 0.75rem; }
h2 { font-size: 1.6rem; }
dl { display: grid; grid-template-columns: repeat(auto-fit, minmax(min(19rem, 100%), 1fr)); gap: 1.75rem 2.5rem; }
dl > div { display: block; padding-top: 0.7rem; border-top: 1px solid var(--pine); }
dt { color: var(--foreground); font-size: 1rem; font-weight: 600; }
dd { margin: 0.3rem 0 0; color: var(--muted-foreground); }
