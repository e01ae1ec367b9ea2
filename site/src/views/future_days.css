.future-days { margin-bottom: 1rem; border: 1px solid var(--query); background: var(--query-wash) }
button { background: var(--card); box-shadow: inset 0 0 0 1px var(--query) }
button:hover { background: var(--query-wash) }
