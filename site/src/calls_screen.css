.note { font-family: var(--font-heading); font-size: 1.08rem; font-style: italic; white-space: pre-line; }
