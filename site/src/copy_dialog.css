.copy section { display: grid; grid-template-columns: minmax(0, 1fr); gap: 0.6rem; padding-top: 0.9rem; border-top: 1px solid var(--border); overflow-wrap: anywhere; }
.copy h3 { margin: 0; font-size: 1rem; }
.copy footer { flex-wrap: wrap; }

/* Every question in the dialog looks the same, whichever file draws it. */
.copy :global(fieldset) { margin-top: 0.4rem; padding-inline-start: 0.75rem; border-inline-start: 3px solid var(--pine); }
.copy :global(legend) { font-weight: 600; }
