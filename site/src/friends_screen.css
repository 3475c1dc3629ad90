.directory { --background: var(--card); min-width: 0; }
.who { display: grid; padding-block: 0.2rem; }
.who small { color: var(--muted-foreground); font-weight: 400; }
.year { --stroke-height: 1.3rem; width: clamp(13rem, 38vw, 30rem); }

.standing-missed, .standing-called { background: var(--missed-soft); color: var(--foreground); }
.standing-traveling, .standing-in_season { background: color-mix(in srgb, var(--away) 22%, transparent); color: var(--foreground); }
.standing-in_rhythm { background: color-mix(in srgb, var(--present) 14%, transparent); color: var(--foreground); }

/* On a phone each row is a card, where the ribbon shares a line with its label. */
@media (max-width: 40rem) {
  .year { width: calc(100vw - 12.5rem); }
}
