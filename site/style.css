@import "stet/look";

@palette { color: #b8324f; gray: warm }

:root {
  --radius: 0.8rem;
  --font-heading: "Iowan Old Style", "Palatino Linotype", Palatino, Charter, Georgia, serif;

  --paper: light-dark(#faf5f0, #171314);
  --wash: light-dark(#f9f4f0, #ffffff08);
  --track: light-dark(#eadfd8, #3d3436);

  --flow-light: #f2a7b4;
  --flow-medium: #cc3d5d;
  --flow-heavy: light-dark(#7c1633, #8f1a3c);
  --period-band: light-dark(#fbe0e4, #4a242d);

  --symptom: light-dark(#17756f, #62c7bd);

  --query: light-dark(#d9a23c, #a87b25);
  --query-wash: light-dark(#fdf1d8, #352a14);

  --paused-stripe: light-dark(#e2d7d0, #443a3c);
  --paused: repeating-linear-gradient(135deg, var(--paused-stripe) 0 1.5px, transparent 1.5px 8px);

  --window: light-dark(#8570cf, #a996ec);
  --window-text: light-dark(#4b3796, #d8ceff);
  --window-band: light-dark(#e0d8f8, #40356a);
}

html, body { background: var(--paper) }
h1, h2 { font-family: var(--font-heading); font-weight: 600; letter-spacing: 0 }

.page { display: grid; grid-template-columns: minmax(0, 1fr); gap: 1rem; max-width: 78rem; margin-inline: auto; padding: 1rem 1.25rem }
.masthead { display: flex; flex-wrap: wrap; align-items: center; justify-content: space-between; gap: 0.5rem 2rem }
.masthead h1 { display: flex; align-items: center; gap: 0.6rem; font-size: 1.5rem }
.logo {
  width: 1.6rem;
  height: 1.6rem;
  border: 0.36rem solid var(--track);
  border-top-color: var(--flow-medium);
  border-left-color: var(--window);
  border-radius: 50%;
  rotate: 45deg;
}
.small-print { text-align: center; font-size: 0.8rem; color: var(--muted-foreground) }

.banner {
  display: flex;
  flex-wrap: wrap;
  align-items: center;
  justify-content: space-between;
  gap: 0.4rem 1rem;
  padding: 0.4rem 0.5rem 0.4rem 1rem;
  border-radius: var(--radius);
  background: var(--period-band);
}

/* A query never appears above the calendar, where it would move the days from under a finger. */
.diary { display: grid; grid-template-columns: minmax(0, 1fr); gap: 1rem }

/* `narrow` in src/views/messages.stet has to match this 46rem, below which messages can cover days. */
@media (46rem <= width < 68rem) {
  .diary { grid-template-columns: minmax(0, 1fr) 20rem; grid-auto-flow: dense }
  .diary > :is(.outlook, .query) { grid-column: 1 / -1 }
}

@media (width >= 68rem) {
  .diary { grid-template-columns: 20rem minmax(0, 1fr) 20rem }
  .diary > .query { grid-area: 2 / 1 }
  .diary:has(.query) > :is(.calendar, .panel) { grid-row: span 2 }
  .diary:has(.query) { --dial-size: 9.5rem }
}

/* The screens other than the calendar are each one card, and most have a table with a drawing. */
.report { display: grid; grid-template-columns: minmax(0, 1fr); gap: 1.25rem; padding: clamp(1rem, 3vw, 2rem); border: 1px solid var(--border) }
.report h2 { font-size: 1.6rem }
.report hgroup p { max-width: 44rem }
.report .stats dd { font-family: var(--font-heading); font-variant-numeric: lining-nums }
.report .stats { grid-template-columns: repeat(3, 1fr); gap: clamp(0.6rem, 3vw, 2.5rem); margin: 0 }

@media (width >= 48rem) {
  .report td.drawing { width: 42% }
}

/* On a phone each row is a card, where a drawing takes the whole width and needs no label. */
@media (width < 48rem) {
  .page { padding-inline: 0.75rem }
  .masthead [role="tablist"] { flex: 1 0 100%; justify-content: space-between; gap: 0.5rem }
  .report .stats dd { font-size: 1.05rem }
  .report td.drawing { display: block; grid-column: 1 / -1; padding-inline: 0 }
  .report td.drawing::before { content: none }
}

@media (forced-colors: active) {
  :root { --paused-stripe: CanvasText }
  .banner { border: 1px solid }
}
