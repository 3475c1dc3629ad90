.welcome { display: grid; grid-template-columns: 1fr minmax(0, 27rem); gap: 1.5rem 4rem; align-items: center; }
.welcome hgroup { gap: 0.9rem; }
.welcome h1 { font-size: clamp(2rem, 4.4vw, 3.2rem); line-height: 1.08; text-wrap: balance; }
.lists { display: grid; grid-template-columns: minmax(0, 1fr) 17rem; gap: 2.5rem 3rem; }
.suggestions { display: grid; gap: 1.25rem; align-content: start; outline: none; }

@media (max-width: 56rem) {
  .welcome { grid-template-columns: minmax(0, 34rem); }
  .lists { grid-template-columns: minmax(0, 1fr); }
}

/* With nobody to call, the other groups have the whole width. */
.lists:has(.suggestions:empty) { grid-template-columns: minmax(0, 1fr); row-gap: 0; }
