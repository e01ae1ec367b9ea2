.at-top { --toasts-inset: 0.5rem 1rem auto auto }
