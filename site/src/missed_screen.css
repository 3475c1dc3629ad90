.welcome { display: grid; grid-template-columns: 1fr minmax(0, 27rem); gap: 1.5rem 4rem; align-items: center; }
.welcome hgroup { gap: 0.9rem; }
.welcome h1 { font-size: clamp(2rem, 4.4vw, 3.2rem); line-height: 1.08; text-wrap: balance; }
.suggestions { display: grid; gap: 1.25rem; align-content: start; outline: none; }

@media (max-width: 56rem) {
  .welcome { grid-template-columns: minmax(0, 34rem); }
}
