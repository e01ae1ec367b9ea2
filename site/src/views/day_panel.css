.panel { display: grid; grid-template-columns: minmax(0, 1fr); align-content: start; gap: 1rem }
h2 { font-size: 1.15rem }
h3 { grid-column: 1 / -1; width: 100%; font-size: 0.875rem; font-weight: 600 }
label { font-weight: 600 }
textarea { font-weight: 400 }

.flows { display: grid; grid-template-columns: repeat(5, 1fr); gap: 0.4rem 0.2rem }
.flows p { grid-column: 1 / -1; font-size: 0.8rem; color: var(--muted-foreground) }
.flows > button { display: grid; justify-items: center; justify-content: center; gap: 0.4rem; padding: 0.75rem 0 0.4rem; border-radius: 0.7rem; font-size: 0.75rem }
.flows > button:hover { background: var(--wash) }
.flows > button[aria-pressed="true"] { background: var(--wash); box-shadow: inset 0 0 0 1.5px var(--foreground) }
.switch { grid-column: 1 / -1; display: grid; gap: 0.2rem; margin-top: 0.4rem }
.flows .starts-none { display: grid; justify-items: start; gap: 0.4rem; color: var(--foreground) }

.drop { box-sizing: border-box; width: 1.2rem; height: 1.2rem; border-radius: 0 50% 50% 50%; rotate: 45deg }
.drop-dry { border: 1.5px solid var(--muted-foreground) }
.drop-spotting { border: 2px dotted var(--flow-medium) }
.drop-light { background: var(--flow-light) }
.drop-medium { background: var(--flow-medium) }
.drop-heavy { background: var(--flow-heavy) }

.symptoms { display: flex; flex-wrap: wrap; gap: 0.4rem }
.symptoms button { border-radius: 2rem; font-weight: 400 }
.symptoms button[aria-pressed="true"] { background: var(--symptom); color: var(--card) }
:global([role="option"]):has(.as-typed) { display: none }

@media (forced-colors: active) {
  :is(.flows > button, .symptoms button)[aria-pressed="true"] { background: Highlight; color: HighlightText }
  .flows > button[aria-pressed="true"] { box-shadow: none }
  .drop { background: none; border-color: currentColor }
  .drop-dry { border-width: 1px }
  .drop-light { border: 3px solid }
  .drop-medium { border: 6px solid }
  .drop-heavy { background: ButtonText }
  [aria-pressed="true"] .drop-heavy { background: HighlightText }
}
