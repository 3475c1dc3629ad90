.others { display: grid; grid-template-columns: repeat(auto-fill, minmax(15rem, 1fr)); gap: 1.75rem; align-content: start; }
section { display: grid; gap: 0.6rem; align-content: start; }

h2 {
  display: flex;
  gap: 0.5rem;
  align-items: center;
  padding-bottom: 0.45rem;
  border-bottom: 1px solid var(--pine);
  font-size: 1.2rem;
}

h2 :global(svg) { color: var(--present); }
ul { display: grid; gap: 0.6rem; padding: 0; list-style: none; }
li { display: grid; margin: 0; overflow-wrap: anywhere; }
small { color: var(--muted-foreground); }
