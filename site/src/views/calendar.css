.calendar { display: grid; align-content: start; gap: 0.6rem }
header { display: flex; align-items: center; gap: 0.25rem; margin: 0 }
h2 { flex: 1; font-size: 1.15rem }

.mode { display: grid; gap: 0.35rem }
.mode .segmented { display: flex; width: 100% }
.mode button { flex: 1 }
.mode p { text-align: center; font-size: 0.8rem; color: var(--muted-foreground) }

.weeks { display: grid; grid-template-columns: repeat(7, minmax(0, 1fr)) }
.weekday { padding-bottom: 0.3rem; text-align: center; font-size: 0.75rem; color: var(--muted-foreground) }

.day {
  all: unset;
  position: relative;
  display: grid;
  place-items: center;
  height: 2.8rem;
  cursor: pointer;
  touch-action: manipulation;
  user-select: none;
}
.day:disabled { cursor: default; color: var(--muted-foreground) }
.day.odd-month { background: var(--wash) }

/* A band runs behind the days of one period, or of the window, and is rounded at its ends. */
.day::before { content: ""; position: absolute; inset: 0.2rem 0 }
.day.in-period::before { background: var(--period-band) }
.day.in-window::before, .swatch { background: var(--window-band) }
.day.paused::before, .swatch.hatched { background: var(--paused) }
.day.in-window { color: var(--window-text); font-weight: 600 }
.day.band-start::before { left: calc(50% - 1.2rem); border-top-left-radius: 2rem; border-bottom-left-radius: 2rem }
.day.band-end::before { right: calc(50% - 1.2rem); border-top-right-radius: 2rem; border-bottom-right-radius: 2rem }

.disc {
  position: relative;
  display: grid;
  place-content: center;
  box-sizing: border-box;
  width: 2.4rem;
  height: 2.4rem;
  border-radius: 50%;
  text-align: center;
  line-height: 1.05;
  font-variant-numeric: tabular-nums;
  transition: background-color 0.15s;
}
.disc small { font-size: 0.6rem; font-weight: 700; line-height: 1; color: inherit }
.day[aria-current] { font-weight: 700 }
.day.open .disc { box-shadow: 0 0 0 1.5px var(--card), 0 0 0 3.5px var(--foreground) }
.day:focus-visible .disc { outline: 2px solid var(--ring); outline-offset: 4px }

@media (hover: hover) {
  .flow-dry:enabled:hover .disc { background: var(--track) }
}

.flow-spotting .disc { border: 2px dotted var(--flow-medium) }
.flow-light .disc { background: var(--flow-light); color: #4a0f1f }
.flow-medium .disc { background: var(--flow-medium); color: #fff }
.flow-heavy .disc { background: var(--flow-heavy); color: #fff }

.noted { width: 0.44rem; height: 0.44rem; border-radius: 50%; background: var(--symptom) }
.disc .noted { position: absolute; bottom: -0.15rem; left: calc(50% - 0.22rem); box-shadow: 0 0 0 1.5px var(--card) }

.non-period { display: grid; border-radius: 50%; background: var(--card); color: var(--foreground); font-size: 0.9rem }
.disc .non-period { position: absolute; right: -0.25rem; bottom: -0.15rem }

.legend {
  display: flex;
  flex-wrap: wrap;
  justify-content: center;
  gap: 0.25rem 0.9rem;
  margin: 0;
  padding: 0;
  font-size: 0.8rem;
  color: var(--muted-foreground);
}
.legend li { display: flex; align-items: center; gap: 0.35rem; margin: 0 }
.legend .disc { width: 0.85rem; height: 0.85rem }
.swatch { width: 1.6rem; height: 0.85rem; border-radius: 1rem }
.swatch.hatched { border-radius: 0.15rem; box-shadow: inset 0 0 0 1px var(--paused-stripe) }

/* A high-contrast theme drops fills and shadows. So each mark has its own shape, and more flow has more ink. */
@media (forced-colors: active) {
  .calendar { --period-band: transparent; --window-band: transparent }
  .day::before, :is(.flow-medium, .flow-heavy) .disc, .swatch, .noted, .non-period { forced-color-adjust: none }

  .flow-light .disc { border: 2px solid CanvasText }
  .flow-medium .disc { background: radial-gradient(closest-side, Canvas 64%, CanvasText 68%); color: CanvasText }
  .flow-medium small { background: Canvas }
  .flow-heavy .disc { background: CanvasText; color: Canvas }
  .paused.flow-spotting .disc, .paused.flow-dry .date { background: Canvas }
  .paused.flow-dry .date { padding: 0.1rem 0.25rem }
  .legend .disc { width: 1.4rem; height: 1.4rem }

  .day.in-period::before { border-block: 1px solid CanvasText }
  .day.in-window::before, .swatch:not(.hatched) { border: 2px dashed Highlight }
  .day.in-window:not(.band-start)::before { border-left: none }
  .day.in-window:not(.band-end)::before { border-right: none }

  .day.open { outline: 2px solid Highlight; z-index: 1 }
  .day.open .disc { box-shadow: none }
  .day:focus-visible .disc { outline-color: CanvasText }
  .noted { background: Highlight }
  .disc .noted { box-shadow: 0 0 0 2px Canvas }
  .non-period { background: Canvas; color: CanvasText }
}
