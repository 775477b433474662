.request { --gap: 0.6rem; border-inline-start: 4px solid var(--brass) }
.request h2 { display: flex; align-items: center; gap: 0.5rem; font-size: 1.05rem }
.name { min-width: 5rem; font-weight: 600 }
