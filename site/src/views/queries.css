.query { display: grid; gap: 0.4rem; background: var(--query-wash); border-color: var(--query) }
h2 { font-size: 1.15rem }
p { margin-bottom: 0.2rem; font-size: 0.85rem }
button:not(.link) { background: var(--card); box-shadow: inset 0 0 0 1px var(--query) }
button:not(.link):hover { background: var(--query-wash) }
.link, small { justify-self: center; color: var(--foreground) }
.link { text-decoration: underline }
