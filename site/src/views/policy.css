.policy { font-size: 0.9rem }

header { display: flex; align-items: center; justify-content: space-between }

h2 { margin: 0 }

h3 { margin: 1.25rem 0 0.4rem; color: var(--ink, inherit); font-size: 1rem }

p, ul { margin: 0.4rem 0 }

ul:not(.fees) { padding-inline-start: 1.2rem }

.fees li { justify-content: space-between; min-height: 0; padding-block: 0.4rem }
