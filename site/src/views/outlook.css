/* The height is steady, so that on a phone the calendar below doesn't move as days are tapped. */
.outlook { min-height: 13rem; display: grid; align-content: center; gap: 0.9rem }

.prospect { display: grid; grid-template-columns: 6.5rem minmax(0, 1fr); align-items: center; gap: 1rem }
hgroup { grid-column-end: -1 }
h2 { font-size: 1.5rem }
.window { color: var(--window-text) }
.timing { color: var(--foreground); font-weight: 500 }
.basis { font-size: 0.8rem; color: var(--muted-foreground) }

.on-hold { display: grid; grid-template-columns: auto minmax(0, 1fr); align-items: center; gap: 1rem }
.on-hold button { margin-top: 0.6rem }
.emblem { display: grid; place-items: center; width: 4rem; aspect-ratio: 1; margin-inline: auto; border-radius: 50%; background: var(--paused); box-shadow: inset 0 0 0 2px var(--track) }
.emblem :global(svg) { width: 40%; height: 40% }

.welcome, .welcome ul { display: grid; gap: 0.6rem; margin: 0; padding: 0 }
.welcome li { display: grid; grid-template-columns: auto 1fr; gap: 0.7rem; margin: 0 }
.welcome li :global(svg) { margin-top: 0.15rem; color: var(--primary-text) }

@media (width < 68rem) {
  .welcome h2 { font-size: 1.25rem }
  .welcome li:not(:last-child), .welcome :global(.dial) { display: none }
}

@media (width >= 68rem) {
  .prospect, .on-hold { grid-template-columns: minmax(0, 1fr) }
  .emblem { width: 8rem }
  .prospect, .on-hold, .basis { text-align: center; text-wrap: balance }
  h2 { font-size: 1.9rem; line-height: 1.15 }
  .welcome, .welcome ul { gap: 1.1rem; --dial-size: 12rem }
  .welcome h2 { text-align: center }
}
