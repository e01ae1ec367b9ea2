.target {
  position: relative;
  height: 1.25rem;
  margin-inline: 0.5rem;
  background: linear-gradient(var(--track) 0 0) center / 100% 2px no-repeat;
}
.target span { position: absolute; top: 50%; translate: -50% -50%; border-radius: 1rem }
.band { left: 50%; height: 100%; background: var(--window-band) }
.start { width: 0.7rem; height: 0.7rem; background: var(--flow-medium) }

@media (forced-colors: active) {
  .target { forced-color-adjust: none; --track: CanvasText }
  .band { background: Canvas; border: 2px dashed Highlight }
  .start { background: CanvasText }
}
