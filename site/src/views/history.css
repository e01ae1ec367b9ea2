.bar { display: flex; height: 0.9rem }
.bar span { flex: 1; margin-right: 1px; border-radius: 2px; background: var(--track) }
.bar.left-out span { opacity: 0.5 }
.bar .bled { background: var(--flow-medium) }

@media (forced-colors: active) {
  .bar span { border: 1px solid CanvasText }
  .bar .bled { background: CanvasText }
}
