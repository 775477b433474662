.bar { display: inline-flex; align-items: center; gap: 0.75rem }
.bar strong { min-width: 2ch }
.track { width: clamp(6rem, 14vw, 13rem); height: 0.6rem; border-radius: 0.3rem; background: var(--muted) }
.fill { display: block; height: 100%; border-radius: inherit; background: #c8672e }
.contested li { display: grid; gap: 0 }
