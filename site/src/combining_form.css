fieldset { margin-top: 0.4rem; padding-inline-start: 0.75rem; border-inline-start: 3px solid var(--pine); }
legend { font-weight: 600; }
.differences > li { margin: 0; }
