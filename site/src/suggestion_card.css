.suggestion { display: grid; gap: 1rem; padding: 1.5rem; }
h2 { font-size: 1.55rem; }

.absence { display: grid; grid-template-columns: 1fr auto; gap: 0.6rem 1.5rem; align-items: start; }
.reason { overflow-wrap: anywhere; }
.year { display: grid; grid-column: 1 / -1; gap: 0.25rem; text-decoration: none; }
.phone { display: inline-flex; gap: 0.4rem; align-items: center; white-space: nowrap; text-decoration: none; }

footer {
  display: flex;
  flex-wrap: wrap;
  gap: 0.75rem;
  align-items: center;
  padding-top: 1rem;
  border-top: 1px solid var(--border);
}

.caller { display: grid; flex: 1 1 12rem; }
.caller small { color: var(--muted-foreground); }

@media (max-width: 40rem) {
  .suggestion { padding: 1.1rem; }
  .absence { grid-template-columns: 1fr; }
}
