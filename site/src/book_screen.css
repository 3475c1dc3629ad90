.unreadable { flex-wrap: wrap; align-items: center; }
.unreadable p { flex: 1 1 16rem; }

dialog:has(form.copy) { width: min(36rem, 100vw - 2rem); }
.copy section { display: grid; grid-template-columns: minmax(0, 1fr); gap: 0.6rem; padding-top: 0.9rem; border-top: 1px solid var(--border); overflow-wrap: anywhere; }
.copy h3 { margin: 0; font-size: 1rem; }
.copy fieldset { padding: 0.75rem; border: 1px solid var(--border); border-radius: var(--radius); }
.copy legend { padding-inline: 0.3rem; margin: 0; font-weight: 600; }
.copy footer { flex-wrap: wrap; }
.differences > li { margin: 0; }
