@import "stet/look";

@palette { color: #3f6b57; gray: warm }

/* The colors are a meetinghouse's: plaster, old pine, green shutters and a lamp. */
:root {
  --font-size: 16px;
  --font-heading: "Iowan Old Style", "Palatino Linotype", Palatino, Georgia, "Liberation Serif", serif;
  --radius: 10px;
  --plaster: light-dark(#f8f5ee, #171614);
  --pine: light-dark(#e6d9bf, #3b3327);
  --present: light-dark(#47775f, #7fb89b);
  --missed: light-dark(#b8620c, #f0aa55);
  --missed-soft: light-dark(#fdeccd, #4a3314);
  --away: light-dark(#5c88b3, #7fa9d2);
  --faint: light-dark(#b3ab9b, #6a645a);
}

body { background: var(--plaster); }
h1, h2, p, ul, dl { margin-block: 0; }
h1, h2 { font-family: var(--font-heading); font-weight: 500; letter-spacing: -0.01em; overflow-wrap: anywhere; }
h1 { font-size: clamp(1.8rem, 3.5vw, 2.4rem); line-height: 1.15; }
h2 { font-size: 1.3rem; }
hgroup { display: grid; gap: 0.5rem; }

.brand { font-family: var(--font-heading); font-size: 1.2rem; font-weight: 500; }
.brand img { width: 2rem; height: 2rem; }

.page {
  display: grid;
  grid-template-columns: minmax(0, 1fr);
  gap: 1.75rem;
  align-content: start;
  width: 100%;
  max-width: 74rem;
  margin-inline: auto;
  padding: 1.5rem clamp(1rem, 3vw, 2rem) 4rem;
  outline: none;
}

.heading { display: flex; flex-wrap: wrap; gap: 1rem; align-items: center; justify-content: space-between; }
.panels { display: grid; grid-template-columns: repeat(auto-fit, minmax(min(19rem, 100%), 1fr)); gap: 1.25rem; align-items: start; }
.panel { display: grid; gap: 0.9rem; }
.panel > button { justify-self: start; }

.entries { display: grid; padding: 0; list-style: none; outline: none; }
.entries:empty { display: none; }
.entries > li { display: flex; gap: 0.75rem; align-items: start; margin: 0; padding-block: 0.7rem; }
.entries > li + li { border-top: 1px solid var(--border); }
.entries > li > div { display: grid; flex: 1; gap: 0.15rem; min-width: 0; overflow-wrap: anywhere; }
.entries small { color: var(--muted-foreground); }

.friend-link { color: var(--foreground); font-weight: 600; text-decoration: none; }
.friend-link:hover { text-decoration: underline; }
.eyebrow { font-size: 0.8rem; letter-spacing: 0.07em; text-transform: uppercase; }
.hint { color: var(--muted-foreground); font-size: 0.875rem; }
.pair { display: grid; grid-template-columns: repeat(auto-fit, minmax(10rem, 1fr)); gap: 1rem; }

dialog h2 { font-size: 1.45rem; }
dialog label + .hint { margin-top: -0.6rem; }
dialog:has(form) { width: min(32rem, 100vw - 2rem); max-width: none; }

@media (max-width: 40rem) {
  .page { gap: 1.1rem; padding-top: 1rem; }
}
