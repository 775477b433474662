.post { display: flex; align-items: start; gap: 0.9rem }
.post.mine { background: color-mix(in oklab, var(--primary) 5%, var(--card)) }
.body { display: grid; flex: 1; gap: 0.4rem; min-width: 0 }
.byline { display: flex; max-width: none; flex-wrap: wrap; align-items: baseline; gap: 0 0.6rem }
.byline > :not(strong) { font-size: 0.875em }
.byline a { color: inherit }
.post.new { border-color: var(--brass) }
.actions button { margin-inline-start: -0.6rem; color: var(--muted-foreground) }
.actions [aria-pressed=true] { color: var(--primary-text) }
