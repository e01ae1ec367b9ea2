.name { white-space: normal; overflow-wrap: anywhere }

.order { display: grid; grid-template-columns: repeat(auto-fit, minmax(6.2rem, 1fr)); gap: 1.25rem 0; margin: 1rem 0 0.25rem; padding: 0 }
.order li { position: relative; display: grid; align-content: start; margin: 0; padding: 0.9rem 0.5rem 0 0; border-top: 2px solid var(--track) }
.order li::before { content: ""; position: absolute; top: -8px; width: 14px; height: 14px; border-radius: 50%; background: var(--symptom) }
.order li:last-child { border-color: transparent }
.order li:last-child::before { border-top-left-radius: 0; background: var(--flow-medium); rotate: 45deg }
.order strong { font: 600 clamp(0.95rem, 2vw, 1.25rem) / 1.2 var(--font-heading) }

.strip { display: grid; grid-auto-flow: column; grid-auto-columns: minmax(0.9rem, 1fr); gap: 2px }
.strip > span { position: relative; display: grid; place-items: center; height: 1.9rem; overflow: hidden; border-radius: 0.3rem; background: var(--wash) }
.strip > :last-child { border-bottom: 3px solid var(--flow-medium) }
.strip > :focus-visible { z-index: 1 }
.shade { position: absolute; inset: 0; background: var(--symptom) }
.strip small { position: relative; font-size: 0.68rem; color: var(--foreground) }
.strong small { color: var(--card) }

/* A faint shade would be lost in a high-contrast theme, so any square that has one is framed too. */
@media (forced-colors: active) {
  .order li::before, .order li:last-child::before, .shade { background: CanvasText }
  .order li:last-child { border-color: Canvas }
  .strip > .logged { border: 2px solid CanvasText }
  .strip > :last-child { border-bottom: 4px solid Highlight }
}
