.contents { font: 600 1.15rem var(--font-heading) }

.choice { display: flex; flex-wrap: wrap; align-items: center; justify-content: space-between; gap: 0.6rem 2rem; padding-block: 1.1rem; border-top: 1px solid var(--border) }
.choice > :first-child { flex: 1 1 20rem; max-width: 40rem }
.choice :global(button) { min-width: 12.5rem }
.damaged { display: grid; gap: 0.5rem }
