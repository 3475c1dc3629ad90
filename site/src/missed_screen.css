.welcome h1 { font-size: clamp(2rem, 4.4vw, 3.2rem); line-height: 1.08; text-wrap: balance; }
.suggestions { display: grid; gap: 1.25rem; align-content: start; outline: none; }
